// A program that saves a history. test/upgrading.sh upgrades it from two earlier releases. The
// folder of each has the archive that the program saved on it, and what `stet accept` wrote there.
// Never write those again with a later release, or they would no longer test an upgrade.

import bytes { Bytes }
import json { Json }
import pathtime { History, Period, root }

data Archive { history: History }

Archive is Json, Bytes { is_saved = true }

const old_json: [u8] = embed "with_corrections/archive.json"
const old_bytes: [u8] = embed "with_corrections/archive.bin"

fn main() {
  history = json.decode<Archive>(old_json).history
  Console.print("{bytes.try_decode<Archive>(old_bytes)?.history == history}")

  // It's saved again just as it was.
  archive = Archive { history }
  Console.print("{json.encode(archive).bytes == old_json} {bytes.encode(archive) == old_bytes}")
  for found in history.under(root, Period.always()) {
    Console.print("{Int(found.item)} {history.paths(found.item).map(span => span.path).join(" ")}")
  }
}
