fn scale(district: District) -> Text {
  notes.all[12..].filter(note => district.share_of(note) > 0.0).map(notes.letter).join(" ")
}

expect scale(:everywhere) == "C C♯ D D♯ E F F♯ G G♯ A A♯ B"
expect scale(:suburbs) == "C D E F G A B"
expect scale(:opera) == "C D D♯ F G G♯ A♯"
expect scale(:club) == "C D♯ F F♯ G A♯"
expect scale(:park) == "C D E G A"
