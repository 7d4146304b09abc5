// A program that saves a history. test/upgrading.sh upgrades it from a release before corrections,
// on which it wrote these files, and `stet accept` wrote what's in accepted/.

import bytes { Bytes }
import json { Json }
import pathtime { History, Period, root }

data Archive { history: History }

Archive is Json, Bytes { is_saved = true }

const old_json: [u8] = embed "archive.json"
const old_bytes: [u8] = embed "archive.bin"

fn main() {
  history = json.decode<Archive>(old_json).history
  Console.print("{bytes.try_decode<Archive>(old_bytes)?.history == history}")
  for found in history.under(root, Period.always()) {
    Console.print("{Int(found.item)} {history.paths(found.item).map(span => span.path).join(" ")}")
  }
}
