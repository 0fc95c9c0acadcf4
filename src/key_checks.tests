test "0 and OFF turn the checks off, as do false and no in a PRAGMA, and the rest turn them on" {
  form = each(
    "PRAGMA foreign_keys=VALUE;",
    "pragma main.\"Foreign_Keys\"\n( VALUE )",
    "SET FOREIGN_KEY_CHECKS = VALUE /* for now */ ;",
    "set session `foreign_key_checks` := VALUE",
    "SET @@foreign_key_checks=VALUE",
    "SET @a = ',', @b = f(1, 2), @@LOCAL.FOREIGN_KEY_CHECKS=VALUE, UNIQUE_CHECKS=0;",
    "SET FOREIGN_KEY_CHECKS=0, FOREIGN_KEY_CHECKS=1, FOREIGN_KEY_CHECKS=VALUE",
    "SET a=1, # and then\n FOREIGN_KEY_CHECKS=VALUE",
    "/*!40014 SET @OLD_FOREIGN_KEY_CHECKS=@@FOREIGN_KEY_CHECKS, FOREIGN_KEY_CHECKS=VALUE */;",
    "/*M!100100SET FOREIGN_KEY_CHECKS=VALUE*/",
    "SET a=1 /*! , FOREIGN_KEY_CHECKS=VALUE */",
  )
  for value in ["0", "OFF", "oFf", "'Off'", "\"OFF\""] {
    expect set_by(form.replace("VALUE", value)) == false
  }

  for value in ["false", "FALSE", "'false'", "no", "\"No\""] {
    expect set_by(form.replace("VALUE", value)) == not form.lower_ascii().starts_with("pragma")
  }

  for value in ["1", "ON", "true", "yes", "DEFAULT", "@off", "0 + 1", "0.5", "IFNULL(@old, 0)"] {
    expect set_by(form.replace("VALUE", value)) == true
  }
}

test "other settings, variables and statements change nothing" {
  statement = each(
    "PRAGMA foreign_keys;",
    "PRAGMA defer_foreign_keys=OFF",
    "PRAGMA foreign_key_checks=0",
    "SET foreign_keys=0",
    "SET @FOREIGN_KEY_CHECKS=0",
    "SET @OLD_FOREIGN_KEY_CHECKS=0",
    "SET @was = @@FOREIGN_KEY_CHECKS = 0",
    "SET @a = f(1, foreign_key_checks=0, 2)",
    "SET @a = ', FOREIGN_KEY_CHECKS=0'",
    "SET a=1 /* , FOREIGN_KEY_CHECKS=0 */",
    "SET GLOBAL FOREIGN_KEY_CHECKS=0",
    "SET @@GLOBAL.FOREIGN_KEY_CHECKS=0",
    "# SET FOREIGN_KEY_CHECKS=0",
    "CREATE PROCEDURE p() BEGIN SET FOREIGN_KEY_CHECKS=0; END",
  )
  expect set_by(statement) is none
}

test "only parentheses hide a comma in a SET, and a stray one doesn't end the statement" {
  expect set_by("SET a = x[1, FOREIGN_KEY_CHECKS=0, 2]") == false
  expect set_by("SET a = 1], FOREIGN_KEY_CHECKS=0") == false
  expect set_by("SET FOREIGN_KEY_CHECKS=0)") == true
  expect set_by("SET a = 1), FOREIGN_KEY_CHECKS=0") is none
}

table Piece | text: Str {
  keys      | "foreign_keys"
  checks    | "foreign_key_checks"
  equals    | "="
  colon     | ":"
  dot       | "."
  comma     | ","
  open      | "("
  close     | ")"
  quote     | "'"
  comment   | "/*!"
}

test "any jumble of settings can be read" (pieces: List<Piece>) {
  _ = set_by("{each("set", "pragma")} {pieces.map(piece => piece.text).join(" ")}")
}

test "a PRAGMA takes false and no for off" {
  expect set_by("PRAGMA foreign_keys=false;") == false
    and set_by("PRAGMA foreign_keys=no;") == false
}
