// The names of the interviews' files.
const prefix = "interview-"
const suffix = ".json"

pub fn name_of(number: Int) -> Text { "{prefix}{number}{suffix}" }

pub fn numbers_among(names: [Text]) -> List<Int> {
  claim every at in 1..result.size { result[at - 1] < result[at] }
  claim every number: Int {
    result.has(number) == names.any(name => number_of(name) == number)
  }

  var numbers = names.filter_map(name => number_of(name)).sorted()

  // A file that a run replaces while an export is listing the folder may be listed twice.
  numbers.dedup()
  numbers
}

pub fn number_of(file_name: Str) -> Int? {
  // The name is spelled out here, so that a slip in `name_of` can't change the claim too.
  claim every number: Int {
    (result == number) == (number > 0 and file_name == "interview-{number}.json")
  }

  number = try file_name.trim_prefix(prefix).trim_suffix(suffix).to_int()
  if number > 0 and file_name == name_of(number) { number } else { none }
}

pub fn looks_like_an_interview(file_name: Str) -> Bool {
  lower = file_name.lower_ascii()
  lower.starts_with(prefix) and lower.ends_with(suffix)
}

pub fn is_misnamed(file_name: Str) -> Bool {
  looks_like_an_interview(file_name) and number_of(file_name) is none
}
