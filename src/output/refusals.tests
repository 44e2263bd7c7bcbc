// Runs the command on outlines that it has to refuse.
import server/scenarios
import /src/command { expect_refusal, mural, readme_sizes, sizes, taped_mural, with_tool }

table BadOutline | corners: Str              | reason: Str {
  sides          | "0,0 100,0 0,100 100,100" | "crosses itself: its left and right edges"
  ends           | "0,0 100,100 100,0 0,100" | "crosses itself: its top and bottom edges"
  dented         | "0,0 100,0 30,30 0,100"   | "caves inward at the bottom-right corner"
  straight       | "0,0 100,0 50,50 0,100"   | "top-right, bottom-right and bottom-left corners are in line"
  bent           | "0,0 100,0 50,50.1 0,100" | "bottom-left corners are so nearly in line"
  doubtful       | "0,0 100,0 53,53 0,100"   | "within the tolerance, the top-right, bottom-right and"
}

table BadLengths | lengths: Str                    | reason: Str {
  misread        | "4000 3000 4000 3000 5000 5015" | "the lengths disagree"
  crossed        | "5000 3000 5000 3000 4000 4000" | "the lengths disagree"
  loose          | "2504 2504 4000 3000 2633 5000" | "top-right corner is unstable or impossible: of --top, --right and --falling,"
  impossible     | "4000 3000 4000 1000 4100 5100" | "bottom-left corner is unstable or impossible: of --bottom, --left and --falling,"
  bent           | "99 3465 4900 3465 3535 3535"   | "top-left corner is so nearly in line"
}

test "a bad outline gets an explanation and no marks" with scenarios {
  bad = each(BadOutline.all)
  with_tool(() => {
    expect_refusal(mural(sizes, bad.corners), 1, bad.reason)
    expect mural("{sizes} --edges", bad.corners) == mural(sizes, bad.corners)
    expect mural("{sizes} --edges --from-bottom", bad.corners) == mural(sizes, bad.corners)
    expect_refusal(mural("{sizes} --from-bottom", bad.corners), 2, "--edges")
  })
}

test "an explanation names the corner that's at fault" with scenarios {
  with_tool(() => {
    expect_refusal(mural(sizes, "70,70 100,0 100,100 0,100"), 1, "at the top-left corner")
    expect_refusal(mural(sizes, "0,0 30,70 100,100 0,100"), 1, "at the top-right corner")
    expect_refusal(mural(sizes, "0,0 100,0 100,100 70,30"), 1, "at the bottom-left corner")
    expect_refusal(
      mural(sizes, "50,49.9 100,0 100,100 0,100"),
      1,
      "the bottom-left, top-left and top-right corners are so nearly",
    )
    expect_refusal(
      mural(sizes, "0,0 53,47 100,100 0,100"),
      1,
      "within the tolerance, the top-left, top-right and bottom-right",
    )
  })
}

test "a full-size wall is refused if it caves in, or could be unstable within the tolerance"
    with scenarios {
  with_tool(() => {
    expect_refusal(mural(readme_sizes, "0,3000 4000,3000 1500,2000 0,0"), 1, "caves")

    options = "--sketch 400x300 --spacing 150 --tolerance 40 --edges"
    expect_refusal(mural(options, "0,0 3000,0 1600,1600 0,3000"), 1, "within the tolerance")
  })
}

test "bad lengths get an explanation and no list" with scenarios {
  bad = each(BadLengths.all)
  with_tool(() => {
    run = taped_mural(readme_sizes, bad.lengths)
    expect_refusal(run, 1, bad.reason)
    expect taped_mural("{readme_sizes} --from-bottom", bad.lengths) == run
  })
}

test "lengths with a very short top are refused as nearly in line" with scenarios {
  with_tool(() => {
    options = "--sketch 400x300 --spacing 150 --tolerance 1"
    expect_refusal(taped_mural(options, "90 3465 4900 3465 3528 3528"), 1, "nearly in line")
  })
}

test "lengths that only just agree are accepted" with scenarios {
  with_tool(() => {
    expect taped_mural(readme_sizes, "4000 3000 4000 3000 5000 5014").exit_code == 0
  })
}
