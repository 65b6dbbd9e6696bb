// A farm's measured weather and its forecast.
import server/scenarios { wait }
import /src/main { with_server }
import /src/samples { february }
import ./helpers { send, sign_up, today, warm_days }

test "measured weather replaces a forecast, and not the other way round" with scenarios {
  with_server(() => {
    ann = sign_up("ann")
    send(ann, "/forecast", warm_days(february(28), 2, rain_mm: 1))
    send(ann, "/weather", warm_days(february(28), 1, rain_mm: 2))
    send(ann, "/forecast", warm_days(february(28), 2, rain_mm: 3))

    saved = ann.get("/weather")
    expect saved.json_at("2027-02-28.rain_mm") == "2.0"
    expect saved.json_at("2027-03-01.rain_mm") == "3.0"

    expect ann.delete("/weather?from=2027-02-28&to=2027-02-28").status() == 204
    left = ann.get("/weather")
    expect not left.body.contains("2027-02-28") and left.body.contains("2027-03-01")
  })
}

// The access test knows a leak by a name in it, and weather has none.
test "a grower can't see or delete another's weather" with scenarios {
  with_server(() => {
    (ann, bo, cy) = (sign_up("ann"), sign_up("bo"), sign_up("cy"))
    send(bo, "/weather", warm_days(today, 1))
    for other in [ann, cy] {
      expect other.get("/weather").body == `{}`
      expect other.delete("/weather?from=0000-01-01&to=9999-12-31").status() == 204
    }

    expect bo.get("/weather").text_at("2027-03-01.source") == "measured"
  })
}

test "a report with a day that can't be right is refused whole" with scenarios {
  with_server(() => {
    ann = sign_up("ann")
    expect ann.post("/weather", warm_days(today, 2)).text_at("error") == "future_date"
    expect ann.post("/weather", warm_days(today, 1, low_c: 26)).status() == 400  // The high is 25.
    expect ann.get("/weather").body == `{}`

    wait(1h)  // It's now March 2 in Kiribati.
    send(ann, "/weather", warm_days(today, 2))
  })
}
