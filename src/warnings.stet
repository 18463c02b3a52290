// Finds the names that may be mistyped. A warning changes no result, since a member may just not
// have voted, and a new name may be meant.
import ./jam { Entry }
import ./names { Person }
import ./renames { Renames }
import ./team { NameIndex }

// Returns the warnings in the order that they're printed. `voters` has their names as the ballots
// give them. Teams are searched as they were written, whether or not they've been corrected.
pub fn of(voters: Set<Person>, entries: [Entry], corrections: Renames) -> List<Text> {
  new_names = corrections.new_names()
  about_members(entries, voters.keys() + new_names.keys())
    + about_new_names(new_names, voters, entries)
}

// A line for each team that has members who match none of the names that voters go by.
fn about_members(entries: [Entry], voter_names: [Person]) -> List<Text> {
  known = NameIndex(voter_names)
  var lines = List<Text>()
  for entry in entries {
    quoted = entry.team.unmatched_members(known).map(name => "\"{name}\"")
    if quoted.is_empty() { continue }
    lines.push("no voter matches {quoted.join(", ")} of \"{entry.title}\"")
  }

  lines
}

// A line for each new name that's on no ballot and no team.
fn about_new_names(
  new_names: Map<Person, Text>,
  voters: Set<Person>,
  entries: [Entry],
) -> List<Text> {
  wanted = NameIndex(new_names.keys())
  members = Set.of(entries.flat_map(entry => entry.team.matched_names(wanted)))
  var lines = List<Text>()
  for name, written in new_names {
    if voters.has(name) or members.has(name) { continue }
    lines.push("--rename: no voter or member matches \"{written}\"")
  }

  lines
}
