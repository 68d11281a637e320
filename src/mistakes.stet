// What can be wrong with the owner's file, and how each mistake is explained.
import ./inks { max_inks }

pub type Mistake =
  | not_utf8
  | unknown_line
  | joined_job
  | no_station_count
  | bad_station_count
  | bad_station
  | bad_reservation
  | joined_reservation
  | repeated_setting
  | overloaded(stations: Int)
  | bad_date(Text)
  | no_job_name
  | bad_mark
  | no_ink_name
  | repeated_ink(Text)
  | unlisted_ink(Text)
  | too_many_inks(Text)
  | job_too_large(inks: Int, stations: Int)
  | too_few_free_stations(needed: Int, free: Int)

// The line is none if the mistake is with the file as a whole.
pub data ParseError { line: Int?, mistake: Mistake }

pub fn Mistake.message(self) -> Text {
  match self {
    :not_utf8 => "the text isn't UTF-8"
    :unknown_line => "expected \"stations: COUNT\", \"loaded: INKS\" or \"DUE DAY | JOB | INKS\""
    :joined_job => "a job has to start on a new line"
    :no_station_count => "a line such as \"stations: 6\" has to say how many inks the press holds"
    :bad_station_count => "the number of stations has to be a whole number, from 1 up"
    :bad_station => "a station's number has to be a whole number, from 1 up"
    :bad_reservation => "expected \"closed\", or \"only\" and one ink"
    :joined_reservation => "each reservation needs its own line"
    :repeated_setting => "an earlier line has already set this"
    :overloaded(stations) => "the press has only {stations.with_noun("station")}"
    :bad_date(text) => "\"{text}\" isn't a day such as 2027-01-31"
    :no_job_name => "the job has no name"
    :bad_mark => "only \"rush\" can follow a job's inks"
    :no_ink_name => "an ink's name is missing"
    :repeated_ink(name) => "\"{name}\" is listed twice"
    :unlisted_ink(name) => "\"{name}\" isn't in the list of inks"
    :too_many_inks(name) => "\"{name}\" is one too many: a file can name {max_inks} different inks"
    :job_too_large(count, stations) => "the job needs {count} inks, and the press holds {stations}"
    :too_few_free_stations(needed, free) =>
      "the job needs {needed.with_noun("free station")}, and the press has {free}"
  }
}
