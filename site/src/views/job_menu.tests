import test_tabs { open_tab }
import ./driving { drop_file, open_file, open_job, press_all }
import ./jobs { with_corner_laid }
import ./reading { column, text }

with test_tabs

test "a job that's saved to a file opens as it was" {
  set_time_limit(120s)
  tab = open_tab("/")
  tab.click("Cut C6")
  press_all(tab, "Job > Rename…")
  tab.type("Name", "Pier 9")
  tab.click("Save")
  press_all(tab, "Job > Save to a file")
  press_all(tab, "Job > Open the sample lobby")
  tab.click("Replace")
  expect column(tab, :measured) == "C5 C6 C7"
  open_file(tab, tab.downloads()[0].text())
  expect text(tab, "h1") == "Pier 9" and column(tab, :measured) == "C5 C7"
}

test "a job's joins are kept in its file, unless they've been edited to break a rule" {
  set_time_limit(120s)
  tab = open_job(with_corner_laid())
  press_all(tab, "Job > Save to a file")
  press_all(tab, "Job > Open the sample lobby")
  tab.click("Replace")
  saved = tab.downloads()[0].text()
  drop_file(tab, saved.replace("[[2,3]]", "[[3,2]]"))
  expect text(tab, ".toast").contains("breaks a shop rule") and text(tab, ".neighbors") == ""
  tab.click("Cancel")
  open_file(tab, saved)
  expect text(tab, ".neighbors") == "Meets D | Meets C"
}

test "a file that uses a leaf twice is refused" {
  tab = open_tab("/")
  sound = json.encode(sample.lobby())
  drop_file(tab, sound.replace(`"flitch":1`, `"flitch":0`))
  expect text(tab, ".toast").contains("breaks a shop rule")
  tab.click("Cancel")
  expect tab.is_disabled("Undo")
}

test "replacing the job asks first, and can be undone" {
  tab = open_tab("/")
  press_all(tab, "Job > Start an empty job")
  tab.click("Cancel")
  expect text(tab, "h1") == "Harbor Tower lobby"
  press_all(tab, "Job > Start an empty job")
  tab.click("Replace")
  expect text(tab, "h1") == "New job" and text(tab, "h2") == "Start with a wall"
  tab.click("Undo")
  expect text(tab, "h1") == "Harbor Tower lobby"
}

test "a saved job that can't be read can be kept as a file" {
  set_time_limit(120s)
  broken = `{"job":{"name":"Café`
  tab = open_tab("/")
  tab.store(:unsent, "millwork", broken)
  tab.reload()
  expect text(tab, "h1") == "Harbor Tower lobby"
  expect text(tab, ".alert").contains("The next change replaces it.")
  tab.click("Save it as a file")
  expect tab.downloads().map(file => file.text()) == [broken]
  expect tab.stored(:unsent, "millwork") == broken
}

test "whatever is wrong with a saved job, and wherever it's kept, it can be mended and opened" {
  set_time_limit(300s)
  var job = sample.lobby()
  job.rename("Café 🪵")
  job.move(2, 5, :cut)
  sound = " \{\"job\":\r\n{json.encode(job)}}\n"
  broken = each(
    "",
    sound.first_bytes(200),
    sound.replace(`"flitch":1`, `"flitch":0`),
    sound.replace("walnut", "teak"),
  )

  // Earlier builds saved in :local, and what they left there counts only until :unsent has a job.
  area = each(test_tabs.TabStorageArea.local, :unsent)
  tab = open_tab("/")
  tab.store(:local, "millwork", "sawdust")
  tab.store(area, "millwork", broken)
  tab.reload()
  tab.click("Save it as a file")
  expect tab.downloads()[0].text() == broken and tab.stored(area, "millwork") == broken

  open_file(tab, sound)
  expect text(tab, "h1") == "Café 🪵" and column(tab, :measured) == "C5 C7"
  expect not tab.is_visible("Save it as a file")
}
