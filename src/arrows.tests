import ./sample_boards { survey_of }

test "an arrow goes round a marker that's in its first way" {
  survey = survey_of("page: Home\n| -> A | -> B\npage: A\n| -> B\npage: B")
  spots = layout.lay_out(survey)

  var placer = Placer()
  obstacle = Rect.around(bowed_arrow(survey.detours[0], spots, bows[0]).at(0.5), 20, 20)
  placer.keep_clear(obstacle)
  arrow = for_detours(survey.detours, spots, edit placer)[0]
  expect not arrow.points().any(point => obstacle.overlaps(Rect.around(point, 4, 4)))
}
