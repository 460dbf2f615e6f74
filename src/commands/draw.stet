// `masts draw` shows the ground without service, as text or as a picture.
import cli
import ../pack { Pack }
import ../picture { Picture }
import ../saving
import ../sketch { Sketch }
import ./guards { refuse_unsafe_output }
import ./lists { MastList, named_masts }
import ./messages { print, with_output, with_pack }

pub data Options {
  failed: List<MastList>,        // the masts that are down, as in 2,5
  columns: sketch.Columns = 80,  // shrink the text to fit this many characters
  png: cli.File?,                // save a picture in place of printing text
}

pub Options is cli.Cli { failed as "-f --failed MASTS" }

pub fn run(file: cli.File, options: Options) {
  if options.png is some(png) { refuse_unsafe_output(png, :picture, [file]) }
  with_pack(file, packed => draw(packed, options))
}

fn draw(packed: Pack, options: Options) {
  // The legend is made for the failures that were named, and the drawing has that legend.
  claim before named_masts(lists, _) { lists == options.failed }
  claim before Pack.legend(_, down, _) {
    last named_masts returned named and identical(named, down)
  }

  claim before Pack.paint(_, used, _) { last Pack.legend returned made and identical(made, used) }

  failed = named_masts(options.failed, packed.site.mast_count())
  legend = packed.legend(failed, tells_masts_apart: options.png is not none)
  (width, height) = (packed.site.width, packed.site.height)
  if options.png is some(file) {
    png = packed.paint(legend, Picture(width, height)).finish()
    with_output(file, path => saving.save_picture(path, png))
  } else {
    print(packed.paint(legend, Sketch(width, height, options.columns)).finish())
  }
}
