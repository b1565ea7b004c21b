// What a watcher is sent.
import tasks
import server/scenarios
import ../main { with_server }
import ./clients { accept, count_to_a_tie, open_box, receive, send, sign_in }

with scenarios

test "a watcher is sent each sheet as it's counted, however long the wait, and can still ask" {
  with_server(() => {
    count_to_a_tie()
    expect send("observer", "WATCH") == "OK watching from line 9 of the record"
    scenarios.wait(2h, jumps: 4)
    expect receive("observer") == ""

    accept("laptop", ["LOGIN officer olga-0123456789abcdef"])
    sheet = send("laptop", "LOT bob: a coin")
      .lines()
      .filter_map(line => line.strip_prefix("  "))
      .map(line => "* {line}")
    news = receive("observer").lines().map(line => "{line}")
    expect news[0].starts_with("* #9 ")
      and news[0].ends_with("olga drew bob by lot (a coin), and counted round 2")
    expect news[1..] == sheet and sheet[0] == "* ROUND 2: exclusion of Bob"
    expect send("observer", "STATUS").contains("Elected: Cy.")
  })
}

test "a watcher who catches up while clerks are at work gets each line once, in order" {
  with_server(() => {
    open_box()
    replies = simulate(only: [], () => tasks.map(["carl", "observer", "cora"], name => {
      send(
        name,
        if name == "observer" { "WATCH 2" } else { "BATCH {name} 1\nPAPER ann\nEND {name}" },
      )
    }))

    news = "{replies[1]}\n{receive("observer")}"
    expect news.words().filter(word => word.starts_with("#")).join(" ") == "#2 #3 #4 #5 #6 #7"
  })
}

test "a watcher who is behind is answered between one piece of news and the next" {
  with_server(() => {
    open_box()
    sent = send("observer", "WATCH 2\nDOUBTS\n\nDOUBTS")
    expect sent.lines().map(line => line.first_bytes(4))
      == ["OK w", "* #2", "OK 0", "* #3", "* #4", "OK 0", "* #5"]
  })
}

test "anyone may ask for the record from a line that it doesn't have yet" {
  with_server(() => {
    sign_in("olga")
    accept("olga", ["ELECTION 1: Chair"])
    expect send("observer", "RECORD 9") == "OK end of the record"
    expect send("observer", "WATCH 3") == "OK watching from line 3 of the record"

    accept("olga", ["CANDIDATE a: Ann", "CANDIDATE b: Bob"])
    news = receive("observer")
    expect news.starts_with("* #3 ") and news.ends_with("Z olga added candidate b: Bob\n")
    expect news.lines().size == 1
  })
}
