// Writes the bash script that makes a folder of links. Names and paths only reach it as quoted
// arguments of make_folder in script_start.bash.
import ./pinning { Step }
import ./quoting { quote }

const start: [u8] = embed "script_start.bash"

// `folder` has to be a real path, since the script stops if it finds a link on the way.
pub fn write(folder: Str, steps: [(Text, Step)]) -> Text {
  // The steps are one command, since bash crashes on a block that has tens of thousands.
  count = steps.count(((_, step)) => step is :link(_) | :keep(_) | :relink(_))
  var text = "{start.utf8_lossy()}\nmake_folder {quote(folder)} {count}"
  for (name, step) in steps {
    text.add(match step {
      :link(path) | :keep(path) | :relink(path) => " \\\n  link {quote(name)} {quote(path)}"
      :remove => " \\\n  remove {quote(name)}"
      :skip => ""
    })
  }

  text + "\n}\n"  // This closes the block that `start` opens.
}
