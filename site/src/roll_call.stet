// Where the troupe is, and where the cell in the spotlight has got to.
import ./pick
import ./rules/cell { stop_at }
import ./rules/commute { Stage, Stop }
import ./rules/names { name_of }
import ./rules/news { news_of }
import ./rules/troupe { troupe_size }
import ./show
import ./star

table title_of(stage: Stage) -> Str {
  :right_heart => "Right heart"
  :lungs       => "Lungs"
  :left_heart  => "Left heart"
  :drawing     => "Drawing"
}

live star_stop = star.number.map(
  number => stop_at(show.circus.troupe.cells[number].place, show.circus.poster.circuit)
)

pub view RollCall() {
  <h2>"The troupe of {troupe_size}"</h2>
  <ol class="commute">
    for stage in Stage.all {
      <li>
        <b class="count">"{show.circus.troupe.count_in(stage)}"</b>
        <span class="stage">{title_of(stage)}</span>
        for stop in Stop.all {
          is_current = @star_stop == stop
          if stop.stage == stage and (stop != :parachute or is_current) {
            <span class="stop" aria-current={if is_current { "step" } else { "false" }}>
              {stop.label}
            </span>
          }
        }
      </li>
    }
  </ol>
  <Spotlight/>
}

view Spotlight() {
  <div class="spotlight">
    <p>
      if star.number is some(number) {
        cell = show.circus.troupe.cells[number]
        <strong>{name_of(number)}</strong>
        " {news_of(number, cell.place, show.circus.poster.circuit)}, on trip {cell.trips + 1}."
      } else if pick.is_retouching {
        "While Retouch is on, a click picks a vessel and not a cell."
      } else {
        "Pick any cell on the poster, and a spotlight follows its commute."
      }
    </p>
    <button on.click={star.toggle()}>
      if star.number is none { "Follow a cell" } else { "Lights up" }
    </button>
  </div>
}
