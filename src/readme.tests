// Keeps README.md's example true.
import ./driver { Driver }

const sample = embed "../sample/"
const readme: [u8] = embed "../README.md"

test "the README's example runs as it's shown" {
  var driver = Driver.new(sample.map(((path, bytes)) => ("{path}", bytes.utf8_lossy())))
  expect driver.press("").contains("Notes: 7 of 7")
  expect driver.press("/deploys\r").starts_with(" Deploys\n╭ Deploys")
  _ = driver.press("nn")
  expect driver.highlighted() == "On call"
  expect driver.press("\r").starts_with(" Deploys › On call\n╭ On call")
  _ = driver.press("\tm")
  expect driver.highlighted() == "Ann Okafor"
  expect driver.press("\r").starts_with(" Deploys › On call › Ann Okafor\n╭ Ann Okafor")
  expect driver.highlighted() == "rota"

  screen = driver.press("bb")
  expect driver.selected_row() == "• Tell On call, even if it worked."
  expect driver.highlighted() == "On call"
  expect readme.contains(screen.lines().map(row => "    {row}\n").join(""))
}
