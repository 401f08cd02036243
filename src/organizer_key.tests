import system { FakeEnv }

// A scene can't show this, since it takes NAME= to unset the variable.
test "an empty key is refused, and isn't taken for no key" with Env = FakeEnv.new() {
  expect from_settings().admits([])

  Env.vars["ORGANIZER_KEY"] = ""
  expect from_settings() fails settings.Invalid { .. }
}
