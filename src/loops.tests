import ./samples { subject_of }

fn can_be_left(body: Str) -> Bool {
  subject = subject_of("export a();{body};return")
  var sites = List<Site>()
  liveness.survey(subject.outline.code(0), edit sites)
  can_all_be_left(sites)
}

test can_be_left {
  "a:;log(n0);if n0 goto a"                   => true
  "a:;if n0 goto b;log(n0) catch a;goto a;b:" => true
  "a:;if n0 goto c;b:;if n1 goto a;goto b;c:" => true
  "a:;if n0 goto a;goto a"                    => false
  "if n0 goto b;a:;goto a;b:"                 => false
  "a:;if h0 goto a"                           => false
  "a:;unless h0 goto b;goto a;b:"             => false
  "a:;log(n0) catch a"                        => false
  "a:;n0 = amount(h0) catch b;goto a;b:"      => false
}
