delete      Program Files\Internet Explorer
file   2027 Windows\System32\GroupPolicy\Machine\Registry.pol

need   2027 Windows\System32\GroupPolicy\Machine\Registry.pol
