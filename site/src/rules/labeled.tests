import ./fixtures { flat }
import ./format { Format }
import ./reading { read_recording }

test "each line of a text gets its own row, even if it's out of order or the same as another" {
  text = "time,a,b\n2,5,5\n# a remark\n-0.0005,15,15\n2,5,5\n\n1799398606.000001,25,25\n0,40,40"
  var plan = Plan()
  for envelope in [flat(0, 1), flat(0, 200), flat(100, 300)] { _ = plan.add(envelope) }
  plan.remove(:a)
  expect to_csv(read_recording(text, Format {}).recording, plan) == """
    spike,time_s,label
    2,-0.000500,ambiguous
    5,0.000000,unsorted
    1,2.000000,B
    3,2.000000,B
    4,1799398606.000001,C

    """
}
