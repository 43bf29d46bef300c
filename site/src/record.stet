// The person's record of matches, which all tabs share. Each result has a key of its own in the
// browser's storage, so that saving one can't disturb another, whatever other tabs are doing.
import json { Json }
import storage
import ./contest { Contest }
import ./rival { Skill }
import ./story { Setup }

pub type Finish = won | tied | lost
Finish is Json { is_saved = true }

// What became of a match's result.
pub table Receipt | sentence: Str {
  practice        | "Practice, so it isn't in your record."
  repeat          | "Your record already has this bridge and rival."
  unsaved         | "Your record couldn't be saved."
  added           | "Added to your record."
}

Receipt is Json

const prefix = "record/"

var results = read_all()
live other_tabs = storage.watch(prefix, on.outside_change: @results = read_all())

pub fn count(skill: Skill, finish: Finish) -> Int {
  @results.count(result => result == (skill, finish))
}

fn prefix_of(skill: Skill) -> Text { "{prefix}{skill.name}/" }

fn key_of(setup: Setup) -> Text { "{prefix_of(setup.skill)}{setup.span.name}/{setup.number}" }

fn read(key: Str) -> Finish? { json.try_decode<Finish>(try Storage.get(:local, key)) }

fn read_all() -> List<(Skill, Finish)> {
  Storage.keys(:local).filter_map(key => {
    skill = try Skill.all.first_where(skill => key.starts_with(prefix_of(skill)))
    (skill, try read(key))
  })
}

fn finish_of(contest: Contest) -> Finish {
  claim (result == :won) == (contest.total(:west) > contest.total(:east))
  claim (result == :lost) == (contest.total(:west) < contest.total(:east))

  match contest.leader() {
    some(:west) => :won
    some(:east) => :lost
    none => :tied
  }
}

// Counts a match whose last step has just been taken.
pub fn enter(contest: Contest) -> Receipt {
  proved require contest.is_decided()

  receipt = store(contest)
  @results = read_all()
  receipt
}

// This asks the storage and not `results`, which may not have heard from another tab yet.
fn store(contest: Contest) -> Receipt {
  proved require contest.is_decided()
  claim before Storage.set(area, written, text) {
    not contest.is_practice
      and area == :local
      and written == key_of(contest.first_leg.setup)
      and last finish_of(contest) returned finish
      and text is some(stored)
      and json.spells(stored, finish)
  }

  claim (result == :practice) == contest.is_practice
  claim (result == :repeat) == (read returned some(_))
  claim (result == :added) == (Storage.set returned true)
  claim (result == :unsaved) == (Storage.set returned false)

  // Whatever the rules above say, it never writes over a result or removes one.
  claim before Storage.set(_, written, text) {
    text is not none and last read(written) returned none
  }

  if contest.is_practice { return :practice }
  key = key_of(contest.first_leg.setup)
  if read(key) is not none { return :repeat }
  if Storage.set(:local, key, json.encode(finish_of(contest))) { :added } else { :unsaved }
}
