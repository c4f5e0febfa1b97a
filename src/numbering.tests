// Starts interviews on a disk that fails and loses power, while files are moved out and in.
import io
import random { Rng }
import system { FakeDisk }
import ./archive { Archive }
import ./helpers { blank_interview }

with Fs, Disk, FileInfo, FileControl = FakeDisk.new()

type Fault = failing_call(after: Int) | power_cut(after: Int, seed: Int)

// `given` is the highest number that an interview has had. A start that went wrong may have passed
// over those up to `tried`.
data History { given: Int = 0, tried: Int = 0 }

fn numbers_in(folder: Path) -> List<Int> { Archive.new(folder).numbers() }

fn History.start(edit self, fault: Fault?) {
  there = numbers_in("data")
  highest = there.last() else 0
  match fault {
    some(:failing_call(after)) => Fs.failing_calls = [after]
    some(:power_cut(after, _)) => Disk.power_loss_after = after
    none => {}
  }

  var started: Int? = none
  { started = Archive.new("data").add(blank_interview()) } catch _ { expect fault is not none }
  Fs.failing_calls = []
  if fault is some(:power_cut(_, seed)) { Disk.restart(seed) }

  // A file that a failed start leaves behind can be opened, so its number has been given too.
  made = numbers_in("data").filter(number => not there.has(number))
  if started is some(number) { expect made == [number] }
  @tried = max(@tried, highest) + 1
  for number in made {
    expect max(@given, highest) < number <= @tried
    (@given, @tried) = (number, number)
  }
}

// Half the time it's the last file, which matters most.
fn move_one(edit rng: Rng, from: Path, to: Path) {
  numbers = numbers_in(from)
  if numbers.is_empty() { return }
  number = numbers[if rng.below(2) == 0 { numbers.size - 1 } else { rng.below(numbers.size) }]
  io.rename("{from}/interview-{number}.json", "{to}/interview-{number}.json")
}

test "a new number is above all that were given or are there, and only a fault passes over one" (
  seed: Int,
) {
  io.make_folders("data")
  io.make_folders("aside")
  var rng = random.new(seed), history = History {}
  for _ in 0..30 {
    match rng.below(9) {
      0 | 1 => history.start(none)
      2 => history.start(:failing_call(rng.below(50)))
      3 => history.start(:power_cut(rng.below(16), rng.below(9)))
      4..=6 => move_one(edit rng, "data", "aside")
      7 => move_one(edit rng, "aside", "data")
      else => io.save("data/interview-{history.tried + 1 + rng.below(3)}.json", "from elsewhere")
    }
  }
}
