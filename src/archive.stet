// The folder of interviews. Each is a file of its own, which is replaced whole at every change.
import io
import system
import ./counter
import ./file_names { name_of, numbers_among }
import ./interview { Interview }
import ./links
import ./saved_interview { decode, encode }

pub data Damaged { number: Int }

Damaged is Shown {
  fn text(self) -> LogLine { "{system.unquoted_line(name_of(@number))} is damaged" }
}

// The folder is kept open, since it may be renamed and another may take its name. So `opened_as` is
// only for messages.
pub type Archive { pub readonly folder: io.Folder, pub readonly opened_as: Path }

pub fn Archive.new(take path: Path) -> Archive {
  Archive { folder: io.Folder.open_to_edit(path), opened_as: path }
}

// Fails with :busy if another run has the lock.
pub fn Archive.lock(self) -> io.Lock { @folder.lock(0s) }

// This is false once the folder has been renamed.
pub fn Archive.has_its_name(self) -> Bool {
  io.stat(@opened_as) is some(named) and @folder.stat() is some(own) and named.is_same_file(own)
}

// The numbers of the interviews in the folder, in order.
pub fn Archive.numbers(self) -> List<Int> {
  claim if succeeds {
    last io.Folder.list_names returned names and result == numbers_among(names)
  }

  numbers_among(@folder.list_names())
}

// Saves an interview under a new number, which it returns. The caller has to hold the folder's
// lock.
pub fn Archive.add(self, interview: Interview) -> Int {
  claim if succeeds {
    last counter.last_number returned remembered
      and last Archive.numbers returned listed
      and result == max(remembered, listed.last() else 0) + 1
      and every number in listed { number < result }
  }

  // A number is remembered before it's used, so a crash can pass over one, but can't repeat it.
  claim before io.Folder.save_new(_, path, _, _, _) {
    last counter.remember(_, number) returned _ and path == name_of(number)
  }

  claim if succeeds {
    last counter.remember(_, number) returned _
      and number == result
      and io.Folder.save_new returned _
  }

  remembered = counter.last_number(@folder)
  highest = max(remembered, @numbers().last() else 0)
  number = highest.checked_add(1) else fail @folder.error(
    if highest == remembered { counter.file_name } else { name_of(highest) },
    :too_large,
  )

  counter.remember(@folder, number)
  @folder.save_new(name_of(number), encode(interview))
  number
}

pub fn Archive.save(self, number: Int, interview: Interview) {
  claim if succeeds {
    any io.Folder.save(_, path, contents, _, _) returned _ {
      path == name_of(number) and contents == encode(interview)
    }
  }

  // This follows no link, since one could lead to another interview.
  @folder.save(name_of(number), encode(interview))
}

pub fn Archive.load(self, number: Int) -> Interview {
  claim if succeeds {
    any io.Folder.read(_, path, _) returned contents {
      last links.follow(_, name) returned located
        and name == name_of(number)
        and path == located
        and decode(contents) is some(saved)
        and identical(saved, result)
    }
  }

  contents = @folder.read(links.follow(@folder, name_of(number)))
  decode(contents) else fail Damaged { number }
}
