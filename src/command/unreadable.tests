// A check that can't read all of the copy.
import random
import server/scenarios { CommandResult, main_host, run_command }
import ../random_sites
import ./helpers { model_command, read_report, totals, with_raw_site, with_site }

test "a check that couldn't read everything doesn't pass" with scenarios {
  with_site([("site/index.html", ""), ("site/old/a.html", "")], () => {
    denied = each("site/old", "site/old/a.html")
    main_host().edit_disk(disk => { disk.denied = [denied] })
    ran = run_command("site")
    expect ran.exit_code == 2 and ran.stdout == totals(1, 0, 0, 0, "0")
    expect ran.stderr == "linkcheck: skipped \"{denied}\": access is denied\n"
  })
}

test "a page that can't be read is reported, whichever batch it's in" with scenarios {
  names = List.filled_by(20, number => "{number.zero_pad(2)}.html")
  home = names.map(name => "<a href={name}>").join("")
  paths = names.map(name => "site/{name}")
  with_site(paths.map(path => (path, "")) + [("site/index.html", home)], () => {
    denied = each(paths)
    main_host().edit_disk(disk => { disk.denied = [denied] })
    expect run_command("site") == CommandResult {
      exit_code: 2,
      stdout: totals(20, 20, 0, 0, "0"),
      stderr: "linkcheck: skipped \"{denied}\": access is denied\n",
    }
  })
}

// The batches are surveyed side by side, in any order, while the disk may fail. A run that's killed
// has no result to look at.
test "a check either gives the whole report or says that it's incomplete" with scenarios {
  var rng = random.new(0)
  model = random_sites.with_menu(first_base: none, later_bases: List.filled(6, none))
  files = random_sites.write(model, edit rng)
  with_raw_site(files, () => {
    simulate(except: [:crash, :power_loss], () => {
      ran = run_command(model_command)
      if ran.stderr.is_empty() {
        expect ran.exit_code == 1 and read_report(ran.stdout) == model.report()
      } else {
        expect ran.exit_code == 2
      }
    })
  })
}
