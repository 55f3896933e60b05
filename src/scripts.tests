fn follow(lines: [Str]) -> List<Step> {
  var script = Script()
  for line in lines { _ = script.accept(line) }
  script.closing_steps()
}

test "a basket can only void what it holds, at the price that it was added for" {
  expect follow(["a add tea 1 5", "a add tea 1 5", "a void tea 2 5"]) succeeds
  expect follow([
    "a add tea 1 5",
    "a void {each("tea 2 5", "tea 1 4", "jam 1 5")}",
  ]) fails :not_in_basket
  expect follow(["a add tea 1 5", "a void tea 1 5", "a void tea 1 5"]) fails :not_in_basket
  expect follow([
    "a add tea 1 5", "a commit", "a add jam 1 5", "a void tea 1 5",
  ]) fails :not_in_basket
}

test "a name has to be open to take a step" {
  expect follow([
    "b add tea 1 5",
    "a {each("void tea 1 5", "commit", "abort")}",
  ]) fails :no_such_basket
  expect follow(["a add tea 1 5", "a {each("read 1", "finish")}"]) fails :no_such_report
  expect follow(["r report cents 0", "r report units 1"]) fails :report_is_open
  expect follow(["r report cents 0", "r finish", "r report units 1"]) succeeds
}

test "the end of a script aborts its open baskets, and then finishes its open reports" {
  lines = ["r report cents 0", "c add tea 1 5", "b add tea 1 5", "a add tea 1 5", "b commit"]
  expect follow(lines)
    == [Step.basket("a", :abort), Step.basket("c", :abort), Step.report("r", :finish)]
}

test "a refund starts a basket, but gives it nothing to void" {
  expect follow(["a refund tea 1 5"]) == [Step.basket("a", :abort)]
  expect follow(["a refund tea 1 5", "a void tea 1 5"]) fails :not_in_basket
  expect follow(["a add tea 1 5", "a refund tea 1 5", "a void tea 1 5"]) succeeds
}
