// Tests of what the server refuses to start with.
import keys
import server/scenarios { run_command }
import server/test_db
import ./database
import ./main
import ./scenes { test_keys, with_token }

with scenarios
with Keys, keys.KeyChecks = test_keys()

fn has_tables() -> Bool {
  not test_db.rows("select tablename from pg_tables where schemaname = current_schema()").is_empty()
}

test "the server doesn't start, or migrate, without an ADMIN_TOKEN of 16 bytes" {
  token: Str? = each(none, "", "15 bytes, short")
  setting = token.map(text => "ADMIN_TOKEN={text}") else "OTHER_TOKEN=sixteen_bytes_ok"
  test_db.run(main.main, [], autostart: false, settings: [setting], () => {
    ended = run_command("")
    expect ended.exit_code == 2 and ended.stderr.contains("ADMIN_TOKEN")
    expect not has_tables()
  })
}

test "an ADMIN_TOKEN of 16 bytes signs in, and nothing close to it does" {
  test_db.run(main.main, [], settings: ["ADMIN_TOKEN=sixteen_bytes_ok"], () => {
    expect has_tables()
    expect with_token("admin", "sixteen_bytes_ok").get("/accounts").status() == 200
    for guess in ["", "sixteen_bytes_o", "sixteen_bytes_ok!", "SIXTEEN_BYTES_OK"] {
      expect with_token("eve", guess).get("/systems").status() == 401
    }
  })
}

const digits: Str = "0f1e2d3c4b5a69788796a5b4c3d2e1f0"

fn expect_to_refuse(token: Str) {
  test_db.run(main.main, [], autostart: false, settings: ["ADMIN_TOKEN={token}"], () => {
    ended = run_command("")
    expect ended.exit_code == 2 and ended.stderr.contains("ADMIN_TOKEN")
    expect ended.stderr.contains("a space") or ended.stderr.contains("a control character")
    expect not ended.stderr.contains(digits) and not has_tables()
  })
}

fn expect_to_sign_in(token: Str) {
  test_db.run(main.main, database.Migrations.steps, settings: ["ADMIN_TOKEN={token}"], () => {
    expect with_token("admin", token).get("/accounts").status() == 200
  })
}

test "the server doesn't start with an ADMIN_TOKEN that has a line ending or a space around it" {
  expect_to_refuse(each("{digits}\n", "{digits}\r\n", "{digits} ", " {digits}"))
}

test "an ADMIN_TOKEN may have spaces inside it" {
  expect_to_sign_in(each(digits, "correct horse battery staple"))
}

test "an ADMIN_TOKEN that begins with hex: is taken as it's written" {
  test_db.run(main.main, [], settings: ["ADMIN_TOKEN=hex:{digits}"], () => {
    expect with_token("admin", "hex:{digits}").get("/accounts").status() == 200
    expect with_token("eve", digits).get("/accounts").status() == 401
  })
}

// A variable can't hold U+0000, so this starts after it.
test "whatever character an ADMIN_TOKEN has, it's either refused at startup or signs in" {
  set_time_limit(5m)
  codes = List.filled_by(0xa1, at => at + 1) + [0x200b, 0x2028, 0x3000, 0xfeff]
  c = Char.of(u32(each(codes))) else panic("each is a character")
  token = each("{c}{digits}", "{digits}{c}{digits}", "{digits}{c}")
  is_control = c is '\u{1}'..='\u{1f}' | '\u{7f}'..='\u{9f}'
  if is_control or token.starts_with(" ") or token.ends_with(" ") {
    expect_to_refuse(token)
  } else {
    expect_to_sign_in(token)
  }
}
