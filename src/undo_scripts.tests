// Which files are left out because they undo a script.
import random
import system { FakeDisk }
import server/scenarios
import ./folder
import ./scripts
import ./helpers { expect_report }

test "an undo script is named and left out, but only beside the script that it undoes"
    with scenarios {
  files = [
    ("db/1_users_up.sql", "CREATE TABLE users (id int);"),
    ("db/2.do.tags.sql", "CREATE TABLE tags (id int);"),
    ("db/3_scale_down.sql", "DELETE FROM tags;"),
    ("db/V4__posts.sql", "CREATE TABLE posts (id int);"),
    ("db/1_users_down.sql", "DROP TABLE users;"),
    ("db/2.undo.tags.sql", "DROP TABLE tags;"),
    ("db/U4__posts.sql", "DROP TABLE posts;"),
  ]
  expect_report(files, """
    Not read as scripts: 1_users_down.sql, 2.undo.tags.sql, U4__posts.sql

    By plain numbers: 1_users_up.sql, 2.do.tags.sql, 3_scale_down.sql, V4__posts.sql
      works

    By strverscmp: 1_users_up.sql, 2.do.tags.sql, 3_scale_down.sql, V4__posts.sql
      works

    By bytes: 1_users_up.sql, 2.do.tags.sql, 3_scale_down.sql, V4__posts.sql
      works

    Every statement was recognized.

    Proposed names, for the order by plain numbers:
      1_users_up.sql    ->  001_users_up.sql
      2.do.tags.sql     ->  002.do.tags.sql
      3_scale_down.sql  ->  003_scale_down.sql
      V4__posts.sql     ->  004_V4__posts.sql

    """)
}

// A name is its parts, joined. Every other part is a word, and those between are separators.
type Parts = List<Text>

const first_words: List<Text> = ["V1", "U1", "v1", "u1", "V2", "Va", "Ua", "1", "up", "down"]

const later_words: List<Text> = [
  "up", "down", "do", "undo", "Up", "Down", "setup", "setdown", "ups", "downs", "V1", "U1", "",
]

fn pick(edit rng: random.Rng, choices: [Text]) -> Text { choices[rng.below(choices.size)] }

// Each name is another with one part drawn again, so many are nearly a pair.
fn random_names(edit rng: random.Rng) -> Map<Text, Parts> {
  ending = pick(edit rng, ["sql", "sql", "sql", "SQL", "txt"])
  var family: List<Parts> = [["U1", "_", "down", "-", "undo", ".", ending]]
  for _ in 0..30 {
    var parts = family[rng.below(family.size)]
    at = rng.below(5)
    parts[at] = match at {
      0 => pick(edit rng, first_words)
      1 | 3 => pick(edit rng, [".", "_", "-"])
      else => pick(edit rng, later_words)
    }

    family.push(parts)
  }

  Map.of(family, parts => (parts.join(""), parts))
}

fn undoes(name: Parts, other: Parts) -> Bool {
  [at] = [0, 1, 2, 3, 4].filter(it => name[it] != other[it]) else return false
  (name[at], other[at]) is ("down", "up") | ("undo", "do")
    or (at == 0 and (name[0], other[0]) is ("U1", "V1"))
}

test "the scripts are just the .sql files that undo no other, and all the rest are named" (
  seed: u32,
) with Fs, Disk, FileInfo, FileControl = FakeDisk.new() {
  var rng = random.new(seed), candidates = List<Parts>()
  names = random_names(edit rng)
  for name, parts in names {
    is_folder = rng.below(8) == 0
    Fs.files[if is_folder { "db/{name}/1.sql" } else { "db/{name}" }] = []
    is_down_sql = parts[3..5] is [".", "down" | "Down"]
    if parts[6] != "txt" and not (is_folder or is_down_sql) { candidates.push(parts) }
  }

  kept =
    candidates.filter(name => not candidates.any(it => undoes(name, it))).map(it => it.join(""))
  listing = folder.read("db")
  expect scripts.names_of(listing.scripts) == kept.sorted()
  expect listing.ignored == names.keys().filter(name => not kept.has(name)).sorted()
}
