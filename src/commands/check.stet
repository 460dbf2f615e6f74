// `masts check` reads a whole pack, to see that it isn't damaged.
import cli
import ../pack { Pack }
import ./messages { print, with_pack }

pub fn run(file: cli.File) { with_pack(file, packed => check(packed)) }

fn check(packed: Pack) {
  // A pack is only called sound once it has passed, and checking it changes no file.
  claim before print(_) { Pack.check returned _ }
  claim never uses files except [files.read]

  packed.check()
  print("the pack is sound\n")
}
