// The kinds of house, and how each is drawn. A drawing stands on y = 0, and is centered on x = 0.

pub type Building = bakery | chapel | dairy | forge | inn | manor | mill | school | brewery

pub fn Building.title(self) -> Text { @name[..1].upper_ascii() + @name[1..] }

// Each part is an SVG path. `lines` are drawn in ink over the rest.
pub data Drawing { walls: Str, roof: Str, openings: Str, lines: Str = "" }

pub fn Building.drawing(self) -> Drawing {
  match self {
    :bakery => Drawing {
      walls: "M-22 0v-24h44v24zM9-34v-12h7v12z",
      roof: "M-26-24l8-15h36l8 15z",
      openings: "M-17-6v-11h19v11zM8 0v-17h9v17z",
      lines: "M-11-6v-11M-4-6v-11M13-50q-4-3 0-6",
    }
    :chapel => Drawing {
      walls: "M-6 0v-19h31v19zM-23 0v-34h17v34z",
      roof: "M-6-19v-11h26l8 11zM-25-34l10.5-20 10.5 20z",
      openings: "M-18 0v-9a3.5 3.5 0 0 1 7 0v9zM1-6v-6l2.5-3 2.5 3v6zM13-6v-6l2.5-3 2.5 3v6z",
      lines: "M-14.5-54v-7M-17.5-58h6M-14.5-28v6",
    }
    :dairy => Drawing {
      walls: "M-25 0v-20l6-12 12-6 12 6 6 12v20zM11 0v-32h15v32z",
      roof: "M-29-19l8-16 14-7 14 7 8 16h-5l-6-12-11-5-11 5-6 12zM11-32a7.5 8 0 0 1 15 0z",
      openings: "M-16 0v-17h18v17z",
      lines: "M-16 0l18-17M2 0l-18-17M11-11h15M11-21h15",
    }
    :forge => Drawing {
      walls: "M-24 0l2-46h9l2 46zM-12 0v-22h36v22z",
      roof: "M-13-22v-13l41 9v4z",
      openings: "M-3 0v-8a9 9 0 0 1 18 0v8z",
      lines: "M-23-40h11M-17-50q-4-3 0-6t0-5",
    }
    :inn => Drawing {
      walls: "M-19 0v-16h-3v-16h38v16h-3v16z",
      roof: "M-26-32l23-17 23 17zM20-24h9v9h-9z",
      openings: "M-7 0v-12h8v12zM-17-20v-8h8v8zM3-20v-8h8v8z",
      lines: "M-19-16h32M-3-32v16M16-27h14M24.5-27v3",
    }
    :manor => Drawing {
      walls: "M-28 0v-27h56v27zM-20-36v-9h5v9zM15-36v-9h5v9z",
      roof: "M-31-27l7-12h48l7 12z",
      openings: "M-4 0v-14h8v14zM-23-9v-11h7v11zM16-9v-11h7v11z",
      lines: "M-12-27l12-9 12 9M-10 0v-27M10 0v-27",
    }
    :mill => Drawing {
      walls: "M-15 0l5-33h20l5 33z",
      roof: "M-12-33a12 11 0 0 1 24 0zM4-40l13-19 6 6zM4-32l19 13-6 6zM-4-32l-13 19-6-6zM-4-40l-19-13 6-6z",
      openings: "M-4 0v-8a4 4 0 0 1 8 0v8z",
      lines: "M-4-40l8 8M4-40l-8 8",
    }
    :school => Drawing {
      walls: "M-25 0v-21h50v21zM-5-32v-12h10v12z",
      roof: "M-29-21l9-13h40l9 13zM-8-44l8-9 8 9z",
      openings: "M-4 0v-15h8v15zM-20-7v-9h10v9zM10-7v-9h10v9z",
      lines: "M0-41v4M-15-7v-9M15-7v-9",
    }
    :brewery => Drawing {
      walls: "M-25 0v-20h29v20zM4 0v-26h21v26z",
      roof: "M-28-20l7-12h25v12zM2-26l10-24h5l10 24z",
      openings: "M-17 0v-9a6 5 0 0 1 12 0v9zM11-11v-8h7v8z",
      lines: "M12-50l1-7 7 3-3 4M-11 0v-14",
    }
  }
}
