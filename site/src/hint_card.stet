// Shows a hint: its reasoning beside the stage, and its gaps on the stage.
import ./deduce { Finding }
import ./game { game }
import ./grid
import ./hint { Hint }
import ./holds { Holds }
import ./layout
import ./sketch { Sketch }
import ./wording { pair_at }

pub view HintCard(play: game, hint: Hint) {
  is_mistake = hint.reason == :mistake

  <section id="hint" class="placard hint" role="status">
    <h3>
      if is_mistake { "A mark is wrong" } else { "A word from the lecturer" }
    </h3>
    if play.marking.sheet.is_supposing() {
      <p class="by-ink">"This hint goes by the ink, not the pencil."</p>
    }
    match hint.reason {
      :mistake => {
        for finding in hint.findings key finding.gap { <p>{correction(finding)}</p> }
      }
      :follows(index, routes) => <Routes play={play} index={index} routes={routes}/>
      :given_away => <p>"Between ourselves, hands were held at the circled gap."</p>
    }
    <p class="sr-only">{play.hints.circled.map(finding => statement(finding)).join(" ")}</p>
    <div class="row">
      <button class="primary" on.click={play.hints.mark_it()}>
        if is_mistake { "Rub it out" } else { "Mark it for me" }
      </button>
      <button class="ghost" on.click={play.hints.close_on(:dismissal)}>"Dismiss"</button>
    </div>
  </section>
}

view Routes(play: game, index: Int, routes: [Holds]) {
  clue = play.puzzle.clues[index]

  <p class="reasoning">
    if routes.size == 1 {
      "Given your marks, the tingle had only one route in Trial {index + 1}, and it can't have gone any further. That settles what's circled on the stage."
    } else {
      "Given your marks, the tingle had {routes.size} possible routes in Trial {index + 1}. They all agree about what's circled on the stage."
    }
  </p>
  <div class="sketches">
    for i, route in routes key i {
      <figure>
        <Sketch crowd={play.crowd} holds={route} trial={clue.trial} counts={clue.counts}/>
      </figure>
    }
  </div>
}

fn statement(finding: Finding) -> Text {
  "{pair_at(finding.gap)} {if finding.is_held { "were" } else { "weren't" }} holding hands."
}

fn correction(finding: Finding) -> Text {
  "Look again at the circled gap, between {pair_at(finding.gap)}."
}

// Each circle holds the mark that belongs there.
pub view HintMarkers(play: game) {
  is_mistake = play.hints.hint?.reason == :mistake

  for finding in play.hints.circled key finding.gap {
    middle = layout.middle_of(finding.gap)
    <g class="marker" transform="translate({middle.x} {middle.y})">
      <circle r="19"/>
      if is_mistake {
        <path class="query" d="M0-10v11M0 9v0"/>
      } else if not finding.is_held {
        <path class="apart" d="M-7-7l14 14m0-14l-14 14"/>
      } else {
        <g class="held" transform="rotate({if grid.is_sideways(finding.gap) { 0 } else { 90 }})">
          <circle cx="-5" r="7"/>
          <circle cx="5" r="7"/>
        </g>
      }
    </g>
    // The circle would hide a pencil cross, so that's pinned to its rim.
    if play.notes.mark_at(finding.gap) == :apart and play.pencilled.has(finding.gap) {
      <path
        class="pinned-cross"
        transform="translate({middle.x} {middle.y})"
        d="M12 10h20v20h-20zM16 14l12 12m0-12l-12 12"
      />
    }
  }
}
