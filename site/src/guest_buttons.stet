// A button over each guest, for choosing who gets the tingle or steps out.
import ./cast
import ./game { game }
import ./layout

pub view GuestButtons(play: game) {
  is_calling = play.calls.call is not none

  <div role="group" aria-label="Guests">
    for guest in play.crowd.guests() {
      place = layout.place_of(guest)
      <button
        class="plain hotspot whole-guest"
        class.beckoning={is_calling}
        style.--x={place.x}
        style.--y={place.y}
        aria-label="Choose {cast.name_of(guest)}"
        autofocus={is_calling and guest == 0}
        on.click={play.choose(guest)}
      ></button>
    }
  </div>
}
