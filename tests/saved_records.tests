// Records are written as JSON, and read back.
import evenpaz { Division, ResumeError, record_from_json, record_to_json }
import ./setups { Setup, shore, shore_record, widened_record, widening }

// Records that were saved like this have to go on reading back.
const entries: List<Text> = [
  `{"question":{"claimant":0,"ask":{"worth":{"start":"0","end":"12"}}},"answer":"10"}`,
  `{"question":{"claimant":1,"ask":{"worth":{"start":"0","end":"12"}}},"answer":"10"}`,
  `{"question":{"claimant":0,"ask":{"mark":{"part":{"start":"0","end":"12"},"worth":"5"}}},"answer":"4"}`,
  `{"question":{"claimant":1,"ask":{"mark":{"part":{"start":"0","end":"12"},"worth":"5"}}},"answer":"8"}`,
  `{"question":{"claimant":0,"ask":{"worth":{"start":"0","end":"11/2"}}},"answer":"5"}`,
  `{"question":{"claimant":1,"ask":{"worth":{"start":"11/2","end":"12"}}},"answer":"6"}`,
]

fn saved() -> Text { "[{entries.join(",")}]" }

expect record_to_json([]) == "[]" and record_from_json("[]").is_empty()

test "a record is saved with its questions, reads back and resumes" {
  expect record_to_json(widened_record()) == saved()
  var division = widening()
  division.resume(record_from_json(saved() + each("", "\n")))
  expect division.is_finished() and division.record == widened_record()
}

test "numbers that were edited by hand are read, and saved again in lowest terms" {
  text = record_to_json(shore_record()[..1])
  var division = shore()
  division.resume(record_from_json(text.replace(`"12"`, `"24/2"`).replace(`"10"`, `"2.50"`)))
  expect record_to_json(division.record)
    == `[{"question":{"claimant":0,"ask":{"worth":{"start":"0","end":"12"}}},"answer":"5/2"}]`
}

test "a negative worth reads, and it's resuming that refuses it" {
  record = record_from_json(record_to_json(shore_record()[..1]).replace(`"10"`, `"-1"`))
  var division = shore()
  expect division.resume(record) fails ResumeError { entry: 0, reason }
    and reason == :answer_refused(:negative_worth)
}

test "any division's record reads back exactly" (setup: Setup, seed: u64) {
  record = setup.record(seed)
  expect record_from_json(record_to_json(record)) == record
}

test "a record that's cut off anywhere doesn't read" {
  text = saved()
  for size in 0..text.size {
    expect record_from_json(text.bytes[..size]) fails :not_a_record(_)
  }
}

test "a span that doesn't end after its start doesn't read, in either kind of question" {
  span = each(`"start":"12","end":"0"`, `"start":"12","end":"12"`, `"start":"1/2","end":"0.5"`)
  var spoiled = copy entries
  entry = each(0..4)
  spoiled[entry] = entries[entry].replace(`"start":"0","end":"12"`, span)
  expect record_from_json("[{spoiled.join(",")}]") fails :not_a_record(why)
    and why == "entry {entry} has a span that doesn't end after its start"
}

test "other JSON isn't a record" {
  expect record_from_json(
    each("null", `{}`, `["10"]`, `[{}]`, "[null]", "[][]")
  ) fails :not_a_record(_)
}

test "a record with a wrong, missing, extra or repeated part doesn't read" {
  (good, bad) = each(
    (`"answer":"6"`, `"answer":"six"`),
    (`"answer":"6"`, `"answer":"6/0"`),
    (`"answer":"6"`, `"answer":null`),
    (`,"answer":"6"`, ""),
    (`"answer":"6"`, `"answer":"6","answer":"7"`),
    (`"answer":"6"`, `"answer":"6","note":""`),
    (`"worth":"5"`, `"worth":""`),
    (`"claimant":1`, `"claimant":-1`),
    (`"mark"`, `"cut"`),
  )

  expect record_from_json(saved().replace(good, bad)) fails :not_a_record(_)
}
