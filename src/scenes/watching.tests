// What a watcher is sent.
import tasks
import server/scenarios
import ../main { with_server }
import ./clients { accept, count_to_a_tie, open_box, receive, send }

with scenarios

test "a watcher is sent each sheet as it's counted, however long the wait, and can still ask" {
  with_server(() => {
    count_to_a_tie()
    expect send("observer", "WATCH") == "OK watching from line 9 of the record"
    scenarios.wait(2h, jumps: 4)
    expect receive("observer") == ""

    accept("laptop", ["LOGIN officer olga-0123456789abcdef"])
    sheet = send("laptop", "LOT bob: a coin")
      .lines()
      .filter_map(line => line.strip_prefix("  "))
      .map(line => "* {line}")
    news = receive("observer").lines().map(line => "{line}")
    expect news[0].starts_with("* #9 ")
      and news[0].ends_with("olga drew bob by lot (a coin), and counted round 2")
    expect news[1..] == sheet and sheet[0] == "* ROUND 2: exclusion of Bob"
    expect send("observer", "STATUS").contains("Elected: Cy.")
  })
}

test "a watcher who catches up while clerks are at work gets each line once, in order" {
  with_server(() => {
    open_box()
    replies = simulate(only: [], () => tasks.map(["carl", "observer", "cora"], name => {
      send(
        name,
        if name == "observer" { "WATCH 2" } else { "BATCH {name} 1\nPAPER ann\nEND {name}" },
      )
    }))

    news = "{replies[1]}\n{receive("observer")}"
    expect news.words().filter(word => word.starts_with("#")).join(" ") == "#2 #3 #4 #5 #6 #7"
  })
}
