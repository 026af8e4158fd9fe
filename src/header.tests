fn script(interpreter: Str, argument: Str? = none) -> Header {
  :script(Shebang { interpreter, argument })
}

test parse {
  ""                     => :no_format
  "echo hi\n"            => :no_format
  "echo hi\n\0"          => :no_format
  "MZ\0\n"               => :binary
  " #!/bin/sh\n"         => :no_format
  "#! \t\n/bin/sh"       => :no_format
  "#!"                   => :no_interpreter
  "#! \t"                => :no_interpreter
  "#!\0/bin/sh\n"        => :no_interpreter
  "#!/bin/sh\necho hi"   => script("/bin/sh")
  "#!/bin/sh"            => script("/bin/sh")
  "#! \t/bin/sh \t\n"    => script("/bin/sh")
  "#!/bin/sh\r\n"        => script("/bin/sh\r")
  "#!/bin/sh\0 -e\n"     => script("/bin/sh")
  "#!/bin/sh\t-e  -u \n" => script("/bin/sh", "-e  -u")
  "#!/bin/sh -e "        => script("/bin/sh", "-e ")
}

test "an interpreter's name has to end within the kernel's buffer" {
  longest = "a".repeat(253)
  expect parse("#!{longest}\n") == script(longest)
  expect parse("#!{longest} -e\n") == script(longest)
  expect parse("#!{longest}a\n") == :no_format
  expect parse("#!{" ".repeat(300)}sh\n") == :no_format
}

test "a long argument is cut short" {
  expect parse("#!sh {"a".repeat(300)}\n") == script("sh", "a".repeat(250))
}

test "any first line gives an interpreter with no blank in it, or none" (line: List<u8>) {
  if parse(concat(["#!", line])) is :script(shebang) {
    expect not shebang.interpreter.is_empty() and shebang.interpreter.find_in(blank) is none
  }
}

fn env_command_of(line: Str) -> EnvCommand? {
  :script(shebang) = parse("#!{line}\n") else panic("the test's line is a #! line")
  shebang.env_command()
}

test env_command_of {
  "/bin/sh -e"                          => none
  "/opt/pyenv python"                   => none
  "/usr/bin/env python"                 => :search("python")
  "/usr/bin/env python -u"              => :search("python -u")
  "/usr/bin/env /opt/python"            => :path("/opt/python")
  "/usr/bin/env"                        => :script_itself
  "/usr/bin/env LANG=C python"          => :script_itself
  "/usr/bin/env -S python -c 'a b'"     => :search("python")
  "/usr/bin/env -S python\u{b}-u"       => :search("python")
  "/usr/bin/env -SLANG=C python"        => :search("python")
  "/usr/bin/env --split-string=perl -w" => :search("perl")
  "/usr/bin/env -S PATH=/opt python"    => :unclear
  "/usr/bin/env -S -i python"           => :unclear
  `/usr/bin/env -S ${HOME}/python`      => :unclear
  "/usr/bin/env -iS python"             => :unclear
}
