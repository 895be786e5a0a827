// Tunes that the jam plays by itself, or that the player picks out a key at a time.
import ./answer { Answer }
import ./band
import ./driver { Press, Step }
import ./game
import ./notes { Note }
import ./phrase { Phrase }
import ./roster { BookingSwitch, Lacks, Roster }
import ./tunes { Tune }

type Mode = idle | listening(Phrase) | learning(List<Note>)

var tune = Tune.cucaracha
var mode = Mode.idle

// What came of each of the tune's notes so far.
var answers = List<Answer>()

live needs = band.needs_of(@tune.arrangement().cues)

// The key that the player should press next.
pub live next_note: Note? = if @mode is :learning(melody) {
  melody.get(@answers.size)
} else {
  none
}

fn begin(take next: Mode) {
  @mode = next
  @answers.clear()
}

pub fn play_on(step: Step) {
  due: List<Press> = if edit @mode is :listening(playing) { playing.play(step) } else { [] }
  for press in due {
    played = game.press(press)
    @answers.push(played)
  }

  if @mode is :listening(playing) and playing.is_over() { @mode = :idle }
}

// The right key counts even if no car answers it, or a missing note would strand the player.
pub fn hear(played: Answer) {
  if played.note != @next_note { return }
  @answers.push(played)
  if @next_note is none { @mode = :idle }
}

live status = match @mode {
  :learning(melody) => {
    "Press the marked key, {notes.name(melody[@answers.size])}. It's note {@answers.size + 1} of {melody.size}."
  }
  :idle if @answers.is_empty() => "Hear what this jam makes of a tune, or pick it out yourself."
  else => answer.review(@answers)
}

pub view Songbook() {
  <section id="songbook" class="panel">
    <header><h2>"Songbook"</h2><BookingSwitch act={:songbook} needs={@needs}/></header>
    <select
      aria-label="Tune"
      value={@tune}
      on.change={
        if value != @tune { game.end_booking(:songbook) }
        @tune = value
        begin(:idle)
      }
    >
      for choice in Tune.all { <option value={choice.name}>{choice.title}</option> }
    </select>
    <Roster lines={2}><Lacks needs={@needs}/></Roster>
    <div class="pair">
      <button
        on.click={
          if @mode is :listening(_) {
            @mode = :idle
          } else {
            begin(:listening(@tune.arrangement()))
          }
        }
      >
        if @mode is :listening(_) { "Stop" } else { "Listen" }
      </button>
      <button
        on.click={
          if @mode is :learning(_) { @mode = :idle } else { begin(:learning(@tune.melody())) }
        }
      >
        if @mode is :learning(_) { "Stop" } else { "Teach me" }
      </button>
    </div>
    <p id="review" class="hint">{@status}</p>
  </section>
}
