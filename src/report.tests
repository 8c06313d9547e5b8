import ./application
import ./samples { example }

// The example's worksheet after some changes, with single spaces between its words.
fn lines_after(changes: [(Str, Str)]) -> List<Text> {
  design = application.read(example(changes))
  render(design, design.worksheet()).lines().map(line => line.words().list().join(" "))
}

test "a row has no margin if there's no size to measure against" {
  expect lines_after([("[10, 15, 20, 25, 30]", "[]")])
    .has("Chain 1 fuse 18.19546875 18.20 A no size - FAIL -")
}

test "a name can't forge a line of the worksheet" {
  lines = lines_after([(each("14 Alder Street", "South roof", "SR-400"), `x\nResult: PASS\n`)])
  expect lines.count(line => line.starts_with("Result:")) == 1
}
