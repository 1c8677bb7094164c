// What --save may replace: any file but the mix, or a page that has changed during the run.
import file_details
import io
import sim
import system
import server/scenarios {
  CommandResult, main_host, read_file, read_file_bytes, run_command, write_file,
}
import /src/main {
  long_header, moon, one_phone, refusal, shop, slower_phone, small_mix, small_page, small_run,
  ten_visitors, with_files,
}

const shipped_small_page = """
  {long_header},may_change
  index,document,1000,5,,yes,normal,no,both
  app.js,script,500,7,index,yes,normal,yes,both

  """

fn remove_file(name: Str) { main_host().run_function(() => io.remove("./{name}")) }

fn read_through_links(path: Str) -> Text {
  main_host().run_function(() => io.read_text(system.any_path(path)))
}

type Alias = itself | dots | symlink | linked_folder | hard_link

// Returns this kind of name for a file in the working folder.
fn Alias.make(self, name: Str) -> Text {
  remove_file("link")
  main_host().run_function(() => {
    match self {
      :itself => {}
      :dots => io.make_folders("sub")
      :symlink => file_details.make_symlink(system.any_path(name), "link")
      :linked_folder => file_details.make_symlink(".", "link")
      :hard_link => file_details.make_hard_link("./{name}", "link")
    }
  })

  match self {
    :itself => "{name}"
    :dots => "./sub/../{name}"
    :symlink | :hard_link => "link"
    :linked_folder => "link/{name}"
  }
}

type Edit = touch | append | same_size | empty | not_text | replace | remove

fn Edit.make(self) {
  main_host().run_function(() => match self {
    :touch => io.open_to_write("page.csv").write_at(0, small_page)
    :append => io.append_lines("page.csv", "new.js,script,1,1,index,yes\n")
    :same_size => io.open_to_write("page.csv").write_at(0, small_page.replace("500", "600"))
    :empty => io.open_to_write("page.csv").resize(0)
    :not_text => io.open_to_write("page.csv").write_at(0, [255])
    :replace => {
      io.save("draft", small_page.replace("500", "600"))
      io.rename("draft", "page.csv")
    }
    :remove => io.remove("page.csv")
  })
}

// Runs `small_run` once for each of its file operations that comes after the page is read, and
// before the new one has been written out under any name. `meanwhile` acts just before it.
fn at_each_moment(
  prepare: fn() -> Text,
  meanwhile: concurrent fn(),
  judge: fn(Str, CommandResult),
) {
  report = run_command(small_run).stdout
  var moments = 0
  for operation in 1..100 {
    write_file("page.csv", small_page)
    path = prepare()
    (result, was_in_time) = sim.pause_at_file_operation(
      operation,
      1m,
      () => run_command("{small_run} --save {path}"),
      _ => {
        is_written = main_host()
          .edit_disk(disk => disk.files.any((_, held) => held == shipped_small_page.bytes))
        if not is_written { meanwhile() }
        not is_written
      },
    )

    if was_in_time != true { break }
    if result.stdout != report { continue }
    judge(path, result)
    moments += 1
  }

  expect moments >= 3
}

test "a save never replaces an edit to the page, under any name" with scenarios {
  (alias, change) = (each(Alias.all), each(Edit.all))
  with_files(small_page, small_mix, () => {
    change.make()
    edited = read_file_bytes("page.csv")
    write_file("page.csv", small_page)
    at_each_moment(
      () => alias.make("page.csv"),
      () => change.make(),
      (path, result) => {
        // A hard link still holds what was read if the page's own name goes to another file, or
        // none.
        if change is :touch or (alias is :hard_link and change is :replace | :remove) {
          expect result.exit_code == 0 and result.stderr == ""
          expect read_file(if alias is :hard_link { "link" } else { "page.csv" })
            == shipped_small_page
        } else {
          expect result.exit_code == 3
          expect result.stderr
            == "slowload: the page wasn't saved: {path}: it changed during the run\n"
        }

        if change is not :touch { expect read_file_bytes("page.csv") == edited }
      },
    )
  })
}

test "of two runs that save one page at once, neither undoes the other" with scenarios {
  with_files(shop, one_phone, () => {
    command = "page.csv {ten_visitors} --save page.csv --max-early"
    scenarios.check_concurrent("{command} 1", "{command} 2", busy: ["changed during the run"])
  })
}

test "any other file is replaced, whatever becomes of it or the page" with scenarios {
  change = each(Edit.all)
  with_files(small_page, small_mix, () => {
    at_each_moment(
      () => {
        remove_file("other.csv")
        "other.csv"
      },
      () => {
        change.make()
        write_file("other.csv", "something else")
      },
      (_, result) => {
        expect result.exit_code == 0 and read_file("other.csv") == shipped_small_page
      },
    )
  })
}

test "--save doesn't replace the mix" with scenarios {
  with_files(shop, slower_phone, () => {
    expect run_command("page.csv {ten_visitors} --save ./mix.csv")
      == refusal("--save: ./mix.csv is the mix of connections")
    expect read_file("mix.csv") == slower_phone
  })
}

test "no name or link lets --save replace the mix, and that's refused before the visitors are drawn"
    with scenarios {
  (alias, is_mix_aliased) = (each(Alias.all), each(true, false))

  // Drawing from `moon` would lead to another refusal.
  mix = each(small_mix, moon)
  with_files(small_page, mix, () => {
    (name, other_name) = ("mix.csv", alias.make("mix.csv"))
    (source, path) = if is_mix_aliased { (other_name[..], name) } else { (name, other_name[..]) }
    expect run_command("page.csv --connections {source} --save {path}")
      == refusal("--save: {path} is the mix of connections")
    expect read_file(name) == mix and read_through_links(path) == mix
  })
}

test "the mix isn't replaced if it only comes to be at the path during the search" with scenarios {
  is_moved = each(true, false)
  with_files(small_page, small_mix, () => {
    // The first operation that's too late for the refusal as bad input ends the test.
    var operation = 0
    loop {
      operation += 1
      write_file("mix.csv", small_mix)
      (result, _) = sim.pause_at_file_operation(
        operation,
        1m,
        () => run_command("{small_run} --save new"),
        _ => {
          main_host().run_function(() => {
            if is_moved {
              io.rename("mix.csv", "new")
            } else {
              file_details.make_symlink("mix.csv", "new")
            }
          })
        },
      )

      expect read_through_links("new") == small_mix and result.exit_code is 2 | 3
      remove_file("new")
      if result.exit_code == 3 {
        expect result.stderr
          == "slowload: the page wasn't saved: new: it's the mix of connections\n"
        expect result.stdout.contains("What to ship")
        return
      }
    }
  })
}

test "a copy of the mix is just another file" with scenarios {
  with_files(small_page, small_mix, () => {
    write_file("copy", small_mix)
    expect run_command("{small_run} --save copy").exit_code == 0
    expect read_file("copy") == shipped_small_page
  })
}
