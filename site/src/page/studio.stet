// What the player has chosen, and what the simulation has yet to hear of.
import browser
import ../bench/hand { Tool }
import ../bench/rig { Percent, Rig }
import ../engine { Command, Controls, Order }
import ../lettering/typeface { Typeface }
import ../lettering/word { Refusal, Word, no_word }

pub var text = "PRISM"
pub var face = Typeface.sans
pub var tool = Tool.pinch
pub var rig = Rig.vise
pub var load: Percent = 55

// Why the text couldn't be cast.
pub var refusal: Refusal? = none

// Only the canvas's loop can hold the engine, so the rest of the page leaves these for it.
pub type Request = obey(Command) | freeze | thaw(file: List<u8>) | undo | redo

var requests: List<Request> = []

pub live has_requests = not @requests.is_empty()

pub live can_freeze = @refusal is none and not @text.is_blank()

pub var can_undo = false
pub var can_redo = false

// Whether the word box is the last thing that was used.
var is_typing = false

task cast_first_word { cast(false) }

// Refused text leaves the table bare, so that it never shows another word.
fn read_word() -> Word {
  @refusal = none

  // Some keyboards send a letter and its accent as two characters.
  Word.read(String.normalize(@text, :nfc)) catch why {
    @refusal = why
    no_word
  }
}

fn cast(is_step: Bool) {
  word = read_word()
  send(:cast(Order { text: @text, word, face: @face, rig: @rig }, is_step))
}

// Casts the word afresh.
pub fn recast() { cast(true) }

// Follows a table that has come back, without casting it again.
pub fn follow(controls: Controls) {
  @text = controls.text
  @face = controls.face
  @rig = controls.rig
  @load = controls.load
  _ = read_word()
}

pub fn follow_steps(can_undo: Bool, can_redo: Bool) {
  @can_undo = can_undo
  @can_redo = can_redo
}

// A run of typing is one step.
pub fn set_text(typed: Str) {
  @text = typed
  cast(not @is_typing)
  @is_typing = true
}

// Everything else that the player can use has to call this, or make a request.
pub fn end_typing() { @is_typing = false }

pub fn set_face(chosen: Typeface) {
  end_typing()
  if chosen == @face { return }
  @face = chosen
  recast()
}

pub fn set_rig(chosen: Rig) {
  end_typing()
  if chosen == @rig { return }
  @rig = chosen
  send(:set_rig(chosen))
}

pub fn set_load(percent: Percent) {
  end_typing()
  @load = percent
}

pub fn set_tool(chosen: Tool) {
  end_typing()
  @tool = chosen
}

pub fn freeze() {
  if @can_freeze { ask(:freeze) }
}

pub fn undo() {
  if @can_undo { ask(:undo) }
}

pub fn redo() {
  if @can_redo { ask(:redo) }
}

pub fn send(take command: Command) { ask(:obey(command)) }

pub fn ask(take request: Request) {
  end_typing()
  @requests.push(request)
}

pub fn take_requests() -> List<Request> { replace(edit @requests, []) }
