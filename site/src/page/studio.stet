// What the player has chosen, and what the simulation has yet to hear of.
import browser
import ../bench/hands { Tool }
import ../bench/rig { Percent, Rig }
import ../engine { Command }
import ../lettering/typeface { Typeface }
import ../lettering/word { Refusal, Word, no_word }

pub var text = "PRISM"
pub var face = Typeface.sans
pub var tool = Tool.pinch
pub var rig = Rig.vise
pub var load: Percent = 55

// Why the text couldn't be cast.
pub var refusal: Refusal? = none

var commands: List<Command> = []

task cast_first_word { recast() }

// Casts the word afresh. Refused text leaves the table bare, so that it never shows another word.
pub fn recast() {
  @refusal = none

  // Some keyboards send a letter and its accent as two characters.
  word = Word.read(String.normalize(@text, :nfc)) catch why {
    @refusal = why
    no_word
  }

  @commands = [:cast(word, @face, @rig)]
}

pub fn set_text(typed: Str) {
  @text = typed
  recast()
}

pub fn set_face(chosen: Typeface) {
  if chosen == @face { return }
  @face = chosen
  recast()
}

pub fn set_rig(chosen: Rig) {
  if chosen == @rig { return }
  @rig = chosen
  send(:set_rig(chosen))
}

pub fn set_load(percent: Percent) { @load = percent }

pub fn set_tool(chosen: Tool) { @tool = chosen }

pub fn send(take command: Command) { @commands.push(command) }

pub fn take_commands() -> List<Command> { replace(edit @commands, []) }
