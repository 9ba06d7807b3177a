// A lost write leaves a page as it was before, with a checksum that's still right.
import io
import random
import server/scenarios { CommandResult, run_command, write_file }
import ./main { complained, on_machine, printed, read_pages }
import ./names { Name }
import ./storage/pages { page_size }
import ./survey { Mistake, Survey }

const peg_count = 8

fn peg(number: Int) -> Name { "peg{number}" }

// Makes a few changes, and returns the page file as it was at the start and after each one. With
// 70 or 97 markers to begin with, the names' index or the markers soon need another page.
fn history(seed: Int) -> List<List<u8>> {
  survey.create("dig")
  var rng = random.new(seed), site = Survey.open("dig", :writing)
  for number in 1..[0, 0, 70, 97][seed % 4] { _ = site.record("wall{number}", "wall0", number) }

  site.commit()
  var files: List<List<u8>> = [io.read("dig/pages")], standing = List<Int>()
  for _ in 0..7 {
    if rng.below(3) == 0 and not standing.is_empty() {
      _ = site.withdraw(standing.remove(rng.below(standing.size)))
    } else {
      marker = rng.below(peg_count)
      base = (marker + 1 + rng.below(2)) % peg_count
      standing.push(site.record(peg(marker), peg(base), marker - base).number)
    }

    site.commit()
    files.push(io.read("dig/pages"))
  }

  files
}

fn page_in(file: [u8], number: Size) -> [u8]? {
  file.slice(number * page_size, (number + 1) * page_size)
}

fn changed_pages(earlier: [u8], latest: [u8]) -> List<Size> {
  numbers: List<Size> = List.filled_by(earlier.size / page_size, number => number)
  numbers.filter(number => page_in(earlier, number) != page_in(latest, number))
}

fn put_back(earlier: [u8], latest: [u8], stale: [Size]) {
  var file = copy latest
  for number in stale {
    at = number * page_size
    file[at..at + page_size].copy_from(earlier[at..at + page_size])
  }

  io.save("dig/pages", file)
}

fn census() -> Census? {
  (Survey.open("dig", :reading).audit()) catch Damaged(_) { none }
}

test "no reading or marker goes missing with a lost write unless the audit says so" with survey {
  files = history(each(0..16))
  latest = files[files.size - 1]
  whole = census() else panic("no write has been lost yet")
  for earlier in files {
    for number in changed_pages(earlier, latest) {
      put_back(earlier, latest, [number])
      found = census() else continue
      expect found.markers == whole.markers
      expect found.standing + found.withdrawn == whole.standing + whole.withdrawn
    }
  }
}

// Does what each command does, and saves nothing. Only damage makes this fail.
fn use_every_command() {
  var site = Survey.open("dig", :writing)
  _ = site.misses()
  for number in 0..peg_count {
    {
      _ = site.parents(peg(number))
      _ = site.levels(peg(number), 0)
      _ = site.explain(peg(number), peg((number + 1) % peg_count))
    } catch Mistake(_) {}
  }

  for number in 0..peg_count { _ = site.record(peg(number), "new{number}", 1) }

  for number in reverse max(site.reading_count() - 16, 1)..=site.reading_count() {
    if not site.original(number).is_withdrawn { _ = site.withdraw(number) }
  }

  _ = site.audit()
}

test "whichever writes are lost, no command finds damage in a store that the audit passes"
    with survey {
  files = history(each(0..8))
  latest = files[files.size - 1]
  for earlier in files {
    changed = changed_pages(earlier, latest)
    for choice in 0..1 << changed.size {
      var stale = List<Size>()
      for index, number in changed {
        if (choice >> index) % 2 == 1 { stale.push(number) }
      }

      put_back(earlier, latest, stale)
      if census() is not none { expect use_every_command() succeeds }
    }
  }
}

test "check finds a reading that was lost with a write of the first page" with scenarios {
  on_machine(() => {
    expect run_command("dig init") == CommandResult {}
    expect run_command("dig record nail hearth 420") == printed("recorded reading 1")
    before = read_pages()
    expect run_command("dig record peg ditch 900") == printed("recorded reading 2")
    write_file("dig/pages", concat([before[..4096], read_pages()[4096..]]))
    expect run_command("dig check")
      == complained("the store is damaged: markers has more records than page 0 counts", 3)
  })
}
