// The crowd on its carpet, with a ribbon under each handhold.
import ./cast
import ./dial { Dial }
import ./dragging { dragging }
import ./figure { Figure }
import ./game { game }
import ./gap_buttons { GapButtons }
import ./grid { Gap, Guest }
import ./guest_buttons { GuestButtons }
import ./hint_card { HintMarkers }
import ./layout { margin, place_of, row_height, row_middle }
import ./notes { Notes }
import ./ribbon { Ribbon }
import ./signs { AbsentSign, SourceSign }

pub view Stage(play: game) {
  var current_gap: Gap = 0
  size = layout.stage_size(play.crowd)
  is_marking = not play.is_solved and play.calls.call is none

  <div class="stage-room">
    <div class="stage" class.solved={play.is_solved} style.--width={size.x} style.--height={size.y}>
      // A browser moves a broad touch onto the nearest thing that takes clicks. With this the whole
      // scene does, so a touch stays where its middle is.
      <div class="backdrop" role="presentation" on.click={}>
        <Scene play={play} current_gap={if is_marking { @current_gap } else { none }}/>
      </div>
      if is_marking {
        <GapButtons play={play} current={edit @current_gap}/>
      } else {
        <GuestButtons play={play}/>
      }
    </div>
  </div>
}

view Scene(play: game, current_gap: Gap?) {
  live stroke = dragging(play)
  (crowd, holds) = (play.crowd, play.notes.holds)
  size = layout.stage_size(crowd)

  <svg
    class="scene"
    viewBox="0 0 {size.x} {size.y}"
    role="img"
    aria-label="The guests"
    on.pointerdown={@stroke.press(event)}
    on.pointermove={@stroke.move(event)}
    on.pointerup={@stroke.release(event)}
    on.pointercancel={@stroke.release(event)}
  >
    <radialGradient id="glow">
      <stop offset="0.3" stop-color="#c8f8ff" stop-opacity="0.9"/>
      <stop offset="1" stop-color="#5fd8ff" stop-opacity="0"/>
    </radialGradient>
    for row in 0..crowd.rows {
      <rect
        class="runner"
        x={margin}
        y={row_middle(row) - row_height / 2 + 4}
        width={size.x - 2 * margin}
        height={row_height - 8}
        rx="12"
      />
    }
    for guest in crowd.guests() {
      place = place_of(guest)
      <circle
        class="halo"
        class.lit={play.stage.shows_jumping(guest)}
        cx={place.x}
        cy={place.y}
        r="68"
        fill="url(#glow)"
      />
    }
    <g class="ribbons">
      for group in play.groups key group.members[0] {
        <Ribbon group={group} pencilled={play.pencilled_holds} absent={play.stage.shown_absent}/>
      }
    </g>
    if not play.is_solved {
      for gap in crowd.gaps() {
        <GapMark gap={gap} notes={play.notes} is_pencil={play.pencilled.has(gap)}/>
      }
    }
    for guest in crowd.guests() { <StagedGuest play={play} guest={guest}/> }
    if current_gap is some(gap) { <NamesBeside gap={gap}/> }
    <HintMarkers play={play}/>
    for gap in play.stage.playback.sparking(holds) { <Spark gap={gap}/> }
    match play.calls.call {
      none => <TrialOnStage play={play}/>
      some(:choosing_source) => {}
      some(:choosing_absent(source)) => <Badge guest={source} is_source={true}/>
    }
  </svg>
}

view TrialOnStage(play: game) {
  <Badge guest={play.stage.trial.source} is_source={true}/>
  if play.stage.trial.absent is some(absent) { <Badge guest={absent} is_source={false}/> }
  for row in 0..play.crowd.rows {
    <Dial
      place={layout.dial_place(row, play.crowd)}
      seen={play.stage.clue.counts[row]}
      marked={play.stage.playback.shown.count_in_row(row)}
    />
  }
}

view StagedGuest(play: game, guest: Guest) {
  live has_jumped = play.stage.shows_jumping(guest)
  place = place_of(guest)

  <g
    class="guest"
    class.absent={play.stage.shown_absent == guest}
    class.jumped={@has_jumped}
    data-name={cast.name_of(guest)}
    transform="translate({place.x} {place.y})"
  >
    <title>{cast.name_of(guest)}</title>
    <g class="cheer" style.--order={grid.row_of(guest) + grid.column_of(guest)}>
      <Figure
        guest={guest}
        arms={layout.arms_of(guest, play.notes.holds)}
        is_startled={@has_jumped}
      />
    </g>
  </g>
}

// Points out the guest who gets the tingle, or the one who steps out.
view Badge(guest: Guest, is_source: Bool) {
  place = place_of(guest)

  <g class="badge-of-trial" transform="translate({place.x} {place.y})">
    if is_source {
      <g transform="translate(38 -42)"><SourceSign/></g>
    } else {
      <g transform="scale(1.3)"><AbsentSign/></g>
    }
    <Name guest={guest}/>
  </g>
}

// These show while the keyboard is on a gap, since it can't point at a guest to ask their name.
view NamesBeside(gap: Gap) {
  <g class="in-focus">
    for guest in [grid.first_guest(gap), grid.second_guest(gap)] {
      place = place_of(guest)
      <g transform="translate({place.x} {place.y})"><Name guest={guest}/></g>
    }
  </g>
}

view Name(guest: Guest) {
  <text class="name" y="37">{cast.name_of(guest)}</text>
}

// A gap beside someone whose hands are full shows nothing, since there's nothing left to decide.
view GapMark(gap: Gap, notes: Notes, is_pencil: Bool) {
  middle = layout.middle_of(gap)
  cross = "M{middle.x - 7} {middle.y - 7}l14 14m0-14l-14 14"

  if notes.mark_at(gap) == :apart {
    if is_pencil {
      <path class="cross pencil" d="{cross}M{middle.x - 12} {middle.y - 12}h24v24h-24z"/>
    } else {
      <path class="cross" d={cross}/>
    }
  } else if notes.is_open(gap) {
    <circle class="open-gap" cx={middle.x} cy={middle.y} r="9"/>
  }
}

view Spark(gap: Gap) {
  middle = layout.middle_of(gap)

  <g transform="translate({middle.x} {middle.y + if grid.is_sideways(gap) { 14 } else { 0 }})">
    <path
      class="spark"
      d="M0-24l5 15l14-8l-8 14l15 5l-16 3l7 14l-13-8l-5 15l-4-16l-14 8l9-14l-16-5l16-3l-8-13l14 7z"
    />
  </g>
}
