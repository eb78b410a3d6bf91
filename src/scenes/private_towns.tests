// Towns that it takes a word to join.
import tasks
import server/scenarios { checkpoint, close, wait }
import ../main { with_server }
import ./errors
import ./helpers { Remote, join, receive, rejoin_line, send, with_private_town }

test "only its word opens a private town, and nobody inside hears of a guess" with scenarios {
  with_private_town(() => {
    expect send("eve", "towns\n").starts_with("No town is waiting")
    expect send("eve", "join ur eve\njoin ur eve wheat\njoin ur ann wheat\n")
      == errors.wrong_word.repeat(3)
    expect receive("ann") == ""

    expect send("eve", "join ur eve barle\n".repeat(50)) == errors.wrong_word.repeat(50)
    expect send("bob", "join ur bob BARLEY\n") == "bob joins ur (ann, bob).\n"
    expect receive("ann") == "bob joins ur (ann, bob).\n"
  })
}

test "a town is private until it closes, and an open one takes no word" with scenarios {
  with_private_town(() => {
    _ = send("bob", "join ur bob barley\n")
    _ = send("ann", "leave\n")
    expect send("eve", "join ur eve\n") == errors.wrong_word

    _ = send("bob", "leave\n")
    expect send("eve", "join ur eve\ntowns\n") == "eve joins ur (eve).\nur (eve)\n"
    expect send("ann", "join ur ann barley\n") == errors.needless_word
    expect send("ann", "join ur ann\n") == "ann joins ur (eve, ann).\n"

    _ = send("ann", "start\n")
    expect send("bob", "join ur bob barley\n") == errors.needless_word
  })
}

test "a stranger isn't told that a private town is full or has started" with scenarios {
  with_private_town(() => {
    for i in 0..4 { _ = send("p{i}", "join ur p{i} barley\n") }
    expect send("eve", "join ur eve\njoin ur eve wheat\n") == errors.wrong_word.repeat(2)
    expect send("bob", "join ur bob barley\n") == errors.town_is_full

    expect send("p3", "start\n").contains("p3 starts the game.")
    expect send("eve", "join ur eve\njoin ur eve wheat\n") == errors.wrong_word.repeat(2)
    expect send("bob", "join ur bob barley\n") == errors.has_started
  })
}

test "a private town's seat is given back for its key alone" with scenarios {
  with_private_town(() => {
    _ = send("bob", "join ur bob barley\n")
    as_ann = rejoin_line(send("ann", "start\n"))
    close("ann")
    expect send("eve", "rejoin ur barley\n") == errors.wrong_key
    expect send("ann", as_ann).ends_with("Your turn.\n")
  })
}

test "a long list of towns doesn't count a private one" with scenarios {
  with_private_town(() => {
    for i in 0..51 { _ = join("t{i}", "p{i}") }
    expect send("eve", "towns\n").ends_with("\nand 1 more\n")
  })
}

test "of several who found a town at once, only those with the first one's word get in"
    with scenarios {
  with_server(() => {
    words = ["", "", "barley", "barley", "wheat", "wheat"]
    replies =
      simulate(only: [], () => tasks.map_index(6, i => send("p{i}", "join ur p{i} {words[i]}\n")))
    seated = [0, 1, 2, 3, 4, 5].filter(i => not replies[i].contains("error: "))
    expect seated.size == 2 and words[seated[0]] == words[seated[1]]
  })
}

test "no word is shown or logged, be it right, wrong or mistyped" with scenarios {
  with_server(() => {
    since = checkpoint()
    var sent = send("ann", "join ur ann barley\ntowns\njoin ur ann barley\n")
    sent += send("eve", "join ur eve wheat\njoin ur eve barley!\njion ur eve barley\ntowns\n")
    sent += send("bob", "join ur bob barley\nstart\nmap\nscore\nhelp\n")
    sent += send("eve", "join kish eve\n") + send("cy", "join kish cy wheat\nrejoin ur barley\n")
    close("bob")
    wait(5m)
    sent += send("ann", "quit\n")

    expect sent.contains("bob starts the game.")
    for word in ["barley", "wheat"] {
      expect not sent.contains(word) and since.places_reached(word).is_empty()
    }
  })
}

// ## Guessing a word

// Sends a line on a new connection, and returns the reply.
fn ask_from(machine: Str, line: Str) -> Text {
  var caller = Remote(machine)
  caller.ask(line)
}

test "after a hundred wrong words, an address has to wait, and another doesn't" with scenarios {
  with_server(is_public: true, () => {
    var ann = Remote("b"), bob = Remote("b")
    expect ann.ask("join ur ann barley") == "ann joins ur (ann).\n"
    for i in 0..100 {
      expect ask_from("a", "join ur eve guess{i}") == errors.wrong_word
    }

    for word in ["wheat", "", "barley"] {
      expect ask_from("a", "join ur eve {word}") == errors.too_many_words
    }

    expect bob.ask("join ur bob barley") == "bob joins ur (ann, bob).\n"
    expect ann.next_line() == "bob joins ur (ann, bob).\n"
    wait(2s)
    expect ask_from("a", "join ur cat barley") == "cat joins ur (ann, bob, cat).\n"
  })
}

test "wrong words for a town don't hold up a key, or another town's word" with scenarios {
  with_private_town(() => {
    _ = (send("bob", "join ur bob barley\n"), send("ann", "start\n"))
    as_bob = rejoin_line(receive("bob"))
    close("bob")
    _ = (send("cat", "join kish cat reed\n"), receive("bob"), receive("dan"))

    expect send("eve", "join ur eve wheat\n".repeat(101))
      == errors.wrong_word.repeat(100) + errors.too_many_words
    expect send("bob", as_bob).contains("bob is back.")
    expect send("dan", "join kish dan reed\n") == "dan joins kish (cat, dan).\n"
    expect send("eve", "join ur eve barley\n") == errors.too_many_words
  })
}

test "a join that's refused for its form, or for being in a town, uses up no word" with scenarios {
  with_private_town(() => {
    _ = (send("eve", "join kish eve\n"), receive("dan"))
    expect send("eve", "join ur eve wheat\n".repeat(150)) == errors.in_a_town.repeat(150)
    expect send("dan", "join ur dan wheat!\n".repeat(150))
      == "error: a name has 1 to 16 letters or digits\n".repeat(150)
    expect send("dan", "join ur dan wheat\n".repeat(100)) == errors.wrong_word.repeat(100)
    expect send("eve", "join ur eve barley\n") == errors.too_many_words
  })
}

test "connections that guess at once share their address's hundred words" with scenarios {
  with_private_town(() => {
    for i in 0..3 { _ = receive("p{i}") }
    guesses = "join ur eve wheat\n".repeat(40)
    replies = simulate(only: [], () => tasks.map_index(3, i => send("p{i}", guesses))).join("")
    expect replies.count(errors.wrong_word) == 100 and replies.count(errors.too_many_words) == 20
  })
}
