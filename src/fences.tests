import ./blocks
import ./outlines { outline }
import ./samples { backlinks_of }

test "fenced code is kept as written, until a fence as long as its own" {
  expect outline("````sh\n  # [[a]]\n```\n~~~~\n````\n[[b]]")
    == [(:code, "  # [[a]]"), (:code, "```"), (:code, "~~~~"), (:paragraph, "b")]
  expect outline("```a``` b\n# c") == [(:paragraph, "a b"), (:heading(1), "c")]
}

test "tildes fence code, and backticks don't close it" {
  expect outline("~~~\n[[a]]\n```\n~~~\n[[b]]")
    == [(:code, "[[a]]"), (:code, "```"), (:paragraph, "b")]
}

test "code ends with the quote that it's in" {
  expect outline("> ```\n> a\n[[b]]") == [(:code, "a"), (:paragraph, "b")]
}

test "an indented fence opens code, and the indented block goes on after it" {
  expect outline("a\n\n    ```\n    [[b]]\n    ```\n    *c*").map(each => each.1)
    == ["a", "", "    [[b]]", "    *c*"]
  expect blocks.parse("a\n\n    ```\n    [[b]]".lines())[2].kind is :code
}

test "a fence in the middle of an indented block is text, unless the block closes it" {
  marks = each("~~~~^^^", "```", "> ~~~")
  expect outline("    a\n    {marks}\n\n    b\n\n*c*\n~~~~\n```").map(each => each.1)
    == ["    a", "    {marks}", "", "    b", "", "c", "```"]
  expect outline("    a\n    ```\n\n    b\n    ```")[1..] == [(:code, ""), (:code, "    b")]
}

test "a fence that one indented block left open may open code in the next" {
  expect outline("    a\n    ~~~^\n    ~~~^\nb:\n    c\n    ~~~\n    d\n    ~~~")
      .map(each => each.0)
    == [:indented, :indented, :indented, :paragraph, :indented, :code]
}

test "code in an item or a quote holds no links, and hides none after it" {
  code = each(
    "- ```sh\n  make [[Cat]]\n  ```",
    "> ~~~\n> [[Cat]]\n> ~~~",
    "```md\n- a\n    ```\n    [[Cat]]\n    ```\n```",
  )
  expect backlinks_of([("Cat.md", ""), ("b.md", "{code}\n\nSee [[Cat]].")]) == (["See Cat."], [])
}
