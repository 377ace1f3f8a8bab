// The tonelabel command: its arguments, messages and exit codes.
import cli
import io
import system { Stdout }
import ./chapter { Chapter, Plan }
import ./label { Label }
import ./labeling
import ./messages
import ./naming { Place, Rename }
import ./page_file { NotAPage }
import ./price_map
import ./report { PageList, print_renames }
import ./rules
import ./saving

// No command flips a pixel of line art, or one within 16 pixels of it.
claim before saving.save_flipped(page, flips, _) {
  every contents: List<u8> {
    if page.holds(contents) {
      every flip in flips { rules.is_clear_of_line_art(flip, page.picture(contents)) }
    }
  }
}

// There's no other way to change a file, except that `prices` saves its picture, and `restore`
// renames pages.
claim never uses files except [files.read, labeling.write, draw_prices, restore]

// Hides a manga page's number and revision in its screentone. Pages are raw PBM (P4) files.
type Command =
  | write(file: cli.File, Write)        // hide a label in a page, in place
  | read(files: Files)                  // print each page's label
  | prices(file: cli.File, Prices)      // draw what's protected, and what each flip would cost
  | restore(folder: cli.File, Restore)  // name a folder's pages for their labels

data Write {
  page: u16,      // the page's number
  revision: u16,  // the page's revision
}

data Prices {
  out: cli.File,  // the PGM picture to make
}

data Restore {
  pages: PageCount?,  // expect pages 1 to N
  shelve: Bool,       // move the spares into FOLDER/spares
  dry_run: Bool,      // print the report, but change nothing
}

type PageCount = Int where 1 <= it <= 65_535
type Files = List<cli.File> where it.size > 0

Command is cli.Cli
Write is cli.Cli
Prices is cli.Cli
Restore is cli.Cli { pages as "--pages N" }

// The exit codes. A page is turned down if it's a sound file that has no label, or can't take one.
// A folder is turned down if a page has no label or no final, or is missing.
const done: u8 = 0
const turned_down: u8 = 1
const failed: u8 = 2

fn write_label(path: Path, options: Write) -> u8 {
  label = Label { page: options.page, revision: options.revision }
  flips = labeling.write(path, label)
    else return messages.about_page(turned_down, path, "too little shading to hold this label")

  cost = flips.sum(flip => Int(flip.price))
  print_about(path, "{label} ({flips.size.with_noun("flip", "flips")}, cost {cost})")
  done
}

fn read_label(path: Path) -> u8 {
  label = Label.from_sums(page_file.open(path).sums()) else return report_no_label(path)
  print_about(path, "{label}")
  done
}

fn report_no_label(path: Path) -> u8 {
  messages.about_page(turned_down, path, "no label, or the picture has been altered")
}

fn draw_prices(path: Path, options: Prices) -> u8 {
  claim never uses files except [files.read, io.save_or_print]

  // It never draws over the page.
  claim before io.save_or_print(saved, _) {
    any io.is_same_file(first, second) returned false {
      saved is some(out) and identical(first, out) and identical(second, path)
    }
  }

  // Nor over any other work.
  claim before io.save_or_print(saved, _) {
    saved is some(out) and price_map.has_no_work_to_lose(out)
  }

  out = options.out.path()
  if io.is_same_file(out, path) { return messages.say(failed, "--out is an input") }
  page = page_file.open(path)
  if not price_map.may_save_to(out) {
    return messages.about_file(failed, out, "it isn't a picture of prices, so it won't be replaced")
  }

  io.save_or_print(out, add => price_map.draw(page, add))
  done
}

fn restore(path: Path, options: Restore) -> u8 {
  claim never uses files except [files.read, chapter.open, Chapter.rename]
  claim if options.dry_run { Chapter.rename never called }

  spares_go_to: Place = if options.shelve { :shelf } else { :folder }
  var folder = chapter.open(path, options.dry_run, spares_go_to)
  worst = read_labels(edit folder, path)
  plan = folder.plan()
  if options.dry_run { print_renames(plan.renames) } else { rename_and_print(folder, plan) }

  page_list = PageList.of(plan.pages, options.pages)
  page_list.print()
  max(worst, if page_list.is_complete { done } else { turned_down })
}

fn read_labels(edit folder: Chapter, path: Path) -> u8 {
  var worst = done
  for name in copy folder.names {
    code = reporting(() => {
      if folder.read(name) is :unlabeled { report_no_label(folder.path(name)) } else { done }
    })

    worst = max(worst, code)
  }

  if not folder.labeled.is_empty() { return worst }
  max(worst, messages.about_file(turned_down, path, "no labeled pages"))
}

fn rename_and_print(folder: Chapter, plan: Plan) {
  var made = List<Rename>()
  folder.rename(plan, edit made) catch e {
    print_renames(made)
    fail e
  }

  print_renames(made)
}

fn print_about(path: Path, news: Str) {
  Console.print("{messages.name_in_report("{path}")}: {news}")
}

// Returns the job's exit code, or reports why it failed.
fn reporting(job: fn() -> u8 fails io.Error | NotAPage) -> u8 {
  job() catch e {
    match e {
      io.Error(error) => messages.about_error(failed, error)
      NotAPage { path, problem } => messages.about_page(failed, path, problem.message)
    }
  }
}

// Returns a run's exit code, unless some of what it printed was lost.
fn finish_report(code: u8) -> u8 {
  :failed(reason) = Stdout.flush() else return code
  messages.about_error(failed, io.Error { path: "standard output", reason })
}

fn main() -> u8 {
  command = cli.read<Command>(messages.program, prints_help: false) catch e {
    return finish_report(cli.report(e))
  }

  code = match command {
    :write(file, options) => reporting(() => write_label(file.path(), options))
    :restore(folder, options) => reporting(() => restore(folder.path(), options))
    :read(files) => {
      var worst = done
      for file in files { worst = max(worst, reporting(() => read_label(file.path()))) }
      worst
    }
    // This prints no report, and has already failed if its picture was lost.
    :prices(file, options) => return reporting(() => draw_prices(file.path(), options))
  }

  finish_report(code)
}
