test Direction.of {
  ""               => :ltr
  "24 - 7"         => :ltr
  "\u{200f}٢٤؟"    => :ltr
  "BBC مراسلة"     => :ltr
  "李 مراسلة"      => :ltr
  "مراسلة BBC"     => :rtl
  "2. «דנה» Intel" => :rtl
  "\u{fefb} BBC"   => :rtl
  "\u{1e900} BBC"  => :rtl
}
