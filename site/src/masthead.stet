// The bar along the top, which leads to the other puzzles.
import icons { Icon }
import ./help { HelpButton }
import ./level { Level }
import ./progress { Progress, PuzzleId }

pub view Masthead(id: PuzzleId, progress: Progress) {
  <header class="masthead">
    <hgroup>
      <h1>"The Unmarked Valves"</h1>
      <p>"Which handle closes which valve? Only the old notes know."</p>
    </hgroup>
    <HelpButton/>
    <nav class="sizes" aria-label="Size of puzzle">
      for level in Level.all {
        <SizeLink level={level} current={id} progress={progress}/>
      }
    </nav>
    <nav class="numbers" aria-label="Puzzle number">
      <Arrow to={id.plus(-1)} label="Previous number"><Icon name={icons.chevron_left}/></Arrow>
      <span>
        "No. {id.number}" if progress.solved.has(id) { " ✓" }
      </span>
      <Arrow to={id.plus(1)} label="Next number"><Icon name={icons.chevron_right}/></Arrow>
    </nav>
  </header>
}

view SizeLink(level: Level, current: PuzzleId, progress: Progress) {
  is_current = level == current.level
  target = if is_current { current } else { progress.place_in(level) }
  solved = progress.solved_count(level)

  <a href={target.address()} aria-current={if is_current { "page" }}>
    <b>{level.title}</b>
    <small>
      if solved > 0 { "{solved} solved" } else { "{level.valves} valves" }
    </small>
  </a>
}

view Arrow(to: PuzzleId?, label: Str, children: view()) {
  if to is some(id) {
    <a class="arrow" href={id.address()} aria-label={label}>children()</a>
  } else {
    <span class="arrow spent" aria-hidden="true">children()</span>
  }
}
