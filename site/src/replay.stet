// Plays a ripple out, one beat at a time.
import ./grid { Gap }
import ./holds { Holds }
import ./sound
import ./trial { Ripple }

const winding_time = 600ms
const beat_time = 320ms

// Nobody has jumped yet while the machine is being wound up.
const winding_beat = -1

pub helper replay(ripple: Ripple) {
  var beat: Int? = none

  pub live is_playing = @beat is not none

  // Between replays, the stage shows how the trial ends.
  pub live shown = if @beat is some(now) { ripple.until(now) } else { ripple }

  // The handholds that the tingle is crossing on this beat.
  pub fn sparking(holds: Holds) -> List<Gap> {
    now = @beat else return []
    holds.gaps().filter(gap => {
      first = ripple.beats[grid.first_guest(gap)] else return false
      second = ripple.beats[grid.second_guest(gap)] else return false
      max(first, second) == now
    })
  }

  // This waits until the ripple is over.
  pub fn run() {
    @beat = winding_beat
    await sleep(winding_time)
    for next in 0..=ripple.last_beat() {
      @beat = next
      sound.yelp(next)
      await sleep(beat_time)
    }

    @beat = none
  }

  pub fn reset() { @beat = none }
}
