// Runs the built program on 5,000 notes of about 4 KB each, and on a few awkward ones.
import io
import random
import ./key_codes { clear, end, home, page_up }
import ./screen { Screen }

const note_count = 5000

fn note_text(number: Int, edit rng: random.Rng) -> Text {
  var text = "---\naliases: [Nick {number}]\ntags: area/{number % 20}/part/{number % 7}\n---\n"
  text.add("Back to [[Hub]].\n\n## Ring\n![[Topic {(number + 1) % note_count}#Ring]]\n\n## Body\n")
  for _ in 0..20 {
    text.add(
      "The team met on Tuesday, and agreed that [[Topic {rng.below(note_count)}]] comes first.\n"
    )
    text.add(
      "Nobody at the café could say whether nick {rng.below(note_count)} still matters, or who "
    )
    text.add("would look after it.\n\n")
  }

  text
}

fn save(name: Str, text: Str) { io.save("notes/{name}.md", text, durable: false) }

fn main() {
  io.make_folders("notes")
  var rng = random.new(1)
  for number in 0..note_count { save("Topic {number}", note_text(number, edit rng)) }
  save("Hub", "The middle of it all.")
  save("Team", "Mentioned everywhere.")
  save("One sentence", "Start " + "[[Fork 0]] nick 1 `[[ ".repeat(50_000) + "finish")
  save("Long", "#{" word".repeat(6000)}")
  save("Deep", "#a{"/a".repeat(9999)} [[{"word ".repeat(6000)}|far]]")
  for level in 0..60 {
    save("Fork {level}", "![[Fork {level + 1}]]\n\n![[Fork {level + 1}]]")
  }

  var screen = Screen.start()
  screen.press("", "5,065 of 5,065")
  screen.press("/#area/3/part/0", "36 of 5,065")
  screen.press("{clear}hub\r", "Links (5,000)")
  screen.press("\t{end}\r", "Hub › Topic 999")
  screen.press("/team\r", "Mentions (100,000)")
  screen.press("/topic 0\r", "Team › Topic 0")
  screen.press("{end}{page_up.repeat(5)}", "this embeds itself")
  screen.press("/fork 0\r{end}", "already shown above")
  screen.press("/one sentence\r{end}", "finish")
  screen.press("/#a{"/a".repeat(19)}", "1 of 5,065")
  screen.press("{clear}word\r", "Links (1)")
  screen.press("se", "results in 5,0")
  screen.press("{clear}\"still matters, or\" #area/3", "5,000 results in 250 notes")
  screen.press("{clear}cafe tuesday", "200,000 results in 5,000 notes")
  screen.press("{clear}finish", "1 result in 1 note")
  screen.press("\r]", "Match 1 of 1.")
  screen.press("s{clear}start nick", "1 result in 1 note")
  screen.press("\r]", "Match 2 of 50,001")
  screen.press("r", "Read again: nothing has changed")
  save("One sentence", "Start " + "[[Fork 0]] nick 1 `[[ ".repeat(50_000) + "finish\n\nMore.")
  save("Aardvark", "It comes first.")
  screen.press("r", "Read again: 1 new, 1 changed, 0 gone")
  screen.press("]", "Match 3 of 50,001")
  screen.press("t{home}\r", "│ Topic 998")  // Hub's side pane was left at its end.

  // A pasted log of 50,000 indented lines, in decomposed Korean.
  log = List.filled_by(
    50_000,
    n => "    # {n} \u{1109}\u{1165}\u{110b}\u{116e}\u{11af} *a* [[Pasted]]",
  )
  save("Pasted", log.join("\n"))
  screen.press("r", "Read again: 1 new")
  screen.press("s{clear}서울", "50,000 results in 1 note")
  screen.press("{clear}\"# 25000 서\"", "1 result in 1 note")
  screen.press("\rn\r", "Pasted › Pasted")
  save("Pasted", "New.\n\n".repeat(100) + log.join("\n"))
  screen.press("r", "Pasted has changed.")
  screen.press("b", "# 25000 ")

  // A runbook of 20,000 steps with no blank line, and a huge paragraph that ends in a colon.
  step = "## Step\n    rm /a/*/b/*\nThen [[Steps|run:\n    this]] /c/*/d/*\n"
  save("Steps", step.repeat(20_000) + "Go on\n".repeat(100_000) + "and run:\n    rm /e/*/f/*")
  screen.press("r", "Read again: 1 new")
  screen.press("s{clear}/*/", "40,001 results in 1 note")
  screen.press("{clear}/e/*/f\r", "    rm /e/*/f/*")

  // A log of 50,000 tracebacks, whose tildes each look like a fence.
  save("Errors", "Output:\n" + "    divide(a, b)\n    ~~~~~~^^^^^^\n".repeat(50_000))
  screen.press("r", "Read again: 1 new")
  screen.press("s{clear}~^", "50,000 results in 1 note")
  screen.press("\r]", "Match 2 of 50,000")
  screen.quit()
}
