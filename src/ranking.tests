fn video_of(name: Str) -> Video { Video { piece_id: name, version: :wordless } }

// Each word is an ad, and each of its letters is a video that it lacks.
fn ranked(ads: Str) -> List<Text> {
  waiting = ads.split(' ').list().map(ad => List.filled_by(ad.size, i => video_of(ad[i..i + 1])))
  rank(waiting).map(need => "{need.video.piece_id} {need.finishes}/{need.needed_by}")
}

test "a video that finishes one ad beats one that many ads need, but not alone" {
  expect ranked("ab ac abc d") == ["d 1/1", "a 0/3", "b 0/2", "c 0/2"]
}

test "a tie goes to the video that more ads need, and then to the one that came first" {
  expect ranked("z b a ca") == ["a 1/2", "z 1/1", "b 1/1", "c 0/1"]
}

expect rank([]).is_empty()
