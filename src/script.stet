// Writes the bash script that makes a folder of links. Names and paths only reach it as quoted
// arguments of the functions in script_start.bash.
import ./pinning { Step }
import ./quoting { quote }

const start: [u8] = embed "script_start.bash"

// `folder` has to be a real path, since the script stops if it finds a link on the way.
pub fn write(folder: Str, steps: [(Text, Step)]) -> Text {
  // Each line is a block of its own. One block for them all would make bash slow to start each ln,
  // and crash it at tens of thousands.
  var text = "{start.utf8_lossy()}\n"
  for (name, step) in steps {
    text.add(match step {
      :link(path) | :keep(path) | :relink(path) => "\{ plan_link {quote(name)} {quote(path)}; }\n"
      :remove => "\{ plan_removal {quote(name)}; }\n"
      :skip => ""
    })
  }

  text + "\{ make_folder {quote(folder)}; }\n"
}
