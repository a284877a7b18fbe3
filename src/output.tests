import server/scenarios { check_all_or_nothing, write_file }

data Options { dance: cli.File, write: cli.File? }

Options is cli.Cli { dance as "DANCE", write as "--write FILE" }

// Uses its files as `rehearse --write` does, but flies nothing in between.
fn copy_dance() -> u8 {
  options = cli.read<Options>("crumbs") catch e { return cli.report(e) }
  {
    _ = takes_stdout(options.write)
    refuse_overlap(options.dance, options.write)
    source = io.read(options.dance.path())
    with_output(options.write, add => add(source))
  } catch _ {
    return 3
  }

  0
}

test "whatever fails, an output is the old one or the new one" with scenarios {
  scenarios.run(copy_dance, autostart: false, () => {
    write_file("calm", "dancer Odette at 0 0 0\nhold 3ms\n")
    write_file("safe", "an earlier dance")
    check_all_or_nothing("calm --write safe")
  })
}
