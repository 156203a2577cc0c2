// A ring from the reservoir at 0, with a spur from 2 to 4 that has no valve.
//
//     0 --v0-- 1
//     |        |
//     v3       v1
//     |        |
//     3 --v2-- 2 ---- 4
pub fn ring() -> Network {
  Network {
    junction_count: 5,
    valve_count: 4,
    reservoir: 0,
    houses: [1, 3, 4],
    pipes: [
      Pipe { from: 4, to: 2 },
      Pipe { from: 1, to: 2, valve: 1 },
      Pipe { from: 2, to: 3, valve: 2 },
      Pipe { from: 0, to: 1, valve: 0 },
      Pipe { from: 3, to: 0, valve: 3 },
    ],
  }
}

test "water takes the shortest way" { expect ring().flow([]).distances == [0, 1, 2, 1, 3] }

test "with one valve closed, water goes the other way round the loop" {
  expect ring().flow([0]).distances == [0, 3, 2, 1, 3]
}

test "two closed valves cut off what's between them" {
  expect ring().flow([1, 2]).distances == [0, 1, none, 1, none]
  expect ring().flow([3, 0]).distances == [0, none, none, none, none]
}
