// The table of characters that look like ASCII letters or digits.

part of appearance

// A key has no case, so a letter may take its capital's shape: i is l because of I. A letter that
// looks like two is spelled out, which lets each letter be simplified without its neighbors.
table shape_of(letter: Char) -> Str? {
  // ASCII's control characters are invisible.
  '\0'..='\u{1f}' or '\u{7f}'               => ""
  // The common lookalikes. Each row has ASCII, Latin, Cyrillic, Greek and Armenian, in that order.
  'ɑ' or 'а' or 'α'                         => "a"
  'ƅ' or 'в' or 'ь' or 'β'                  => "b"
  'ᴄ' or 'с'                                => "c"
  'd' or 'đ' or 'ԁ'                         => "cl"
  'е' or 'ε'                                => "e"
  'ɡ' or 'ց'                                => "g"
  'ħ' or 'һ' or 'н' or 'հ'                  => "h"
  'ȷ' or 'ј' or 'ϳ'                         => "j"
  'ĸ' or 'к' or 'κ'                         => "k"
  '1' or 'i' or '|' or 'ı' or 'ł' or 'ɩ' or 'ǀ' or 'і' or 'ӏ' or 'ι' => "l"
  'm' or 'м' or 'μ'                         => "rn"
  'п' or 'ո'                                => "n"
  '0' or 'ø' or 'ᴏ' or 'о' or 'ο' or 'օ'    => "o"
  'р' or 'ρ'                                => "p"
  'ԛ'                                       => "q"
  'г'                                       => "r"
  '5' or '$' or 'ꜱ' or 'ѕ'                  => "s"
  'т' or 'τ'                                => "t"
  'ᴜ' or 'ս'                                => "u"
  'ᴠ' or 'ѵ'                                => "v"
  'w' or 'ᴡ' or 'ԝ' or 'ѡ' or 'ω'           => "vv"
  '×' or 'х' or 'χ'                         => "x"
  'у' or 'ү' or 'γ'                         => "y"
  'ᴢ' or 'ζ'                                => "z"
  // The rest of Unicode's confusable letters and digits below U+10000. Marks and those that are
  // written from right to left are escaped, so that an editor shows their rows in order.
  'ƨ' or 'ϩ' or 'ᒿ' or 'ꙅ' or 'ꛯ' or 'ꝛ'    => "2"
  'ȝ' or 'ɜ' or 'ʒ' or 'з' or 'ӡ' or 'ⳍ' or 'ꝫ' => "3"
  'Ꮞ'                                       => "4"
  'б' or 'Ꮾ' or 'ⳓ'                         => "6"
  'ȣ' or '৪' or '੪' or '\u{b03}'            => "8"
  '৭' or '੧' or '୨' or '൭' or 'ⳋ' or 'ꝯ'    => "9"
  'Ꭺ' or 'ᗅ' or 'ꓮ'                         => "a"
  'Ꮟ' or 'Ᏼ' or 'ᑲ' or 'ᖯ' or 'ᗷ' or 'ꓐ' or 'ꞵ' => "b"
  'ϲ' or 'Ꮯ' or 'ⲥ' or 'ꓚ'                  => "c"
  'Ꭰ' or 'Ꮷ' or 'ᑯ' or 'ᗞ' or 'ᗪ' or 'ꓒ' or 'ꓓ' => "cl"
  'ҽ' or 'Ꭼ' or '℮' or 'ⴹ' or 'ꓰ' or 'ꬲ'    => "e"
  'ϝ' or 'ք' or 'ᖴ' or 'ẝ' or 'ꓝ' or 'ꞙ' or 'ꬵ' => "f"
  'ƍ' or 'ԍ' or 'Ꮐ' or 'Ᏻ' or 'ᶃ' or 'ꓖ'    => "g"
  'Ꮋ' or 'Ꮒ' or 'ᕼ' or 'ⲏ' or 'ꓧ'           => "h"
  'ʝ' or 'Ꭻ' or 'ᒍ' or 'ꓙ'                  => "j"
  'Ꮶ' or 'ᛕ' or 'ⲕ' or 'ꓗ'                  => "k"
  'ɪ' or '۱' or 'Ꭵ' or 'Ꮮ' or 'ᒪ' or 'ᛁ' or 'ⲓ' or 'ⳑ' or 'ⵏ' or 'ꓡ' => "l"
  'ꓲ' or 'ꙇ' or '\u{5d5}' or '\u{5df}' or '\u{627}' or '\u{661}' => "l"
  '\u{7ca}'                                 => "l"
  'ϻ' or 'Ꮇ' or 'ᗰ' or 'ᛖ' or 'ⲙ' or 'ꓟ'    => "rn"
  'ռ' or 'ⲛ' or 'ꓠ'                         => "n"
  'σ' or '۵' or '०' or '০' or '੦' or '૦' or 'ଠ' or '୦' or '௦' or '౦' => "o"
  '೦' or 'ഠ' or '൦' or '๐' or '໐' or 'ဝ' or '၀' or 'ჿ' or 'ዐ' or 'ᴑ' => "o"
  'ⲟ' or 'ⵔ' or '〇' or 'ꓳ' or 'ꬽ' or '\u{5e1}' or '\u{647}' => "o"
  '\u{665}' or '\u{6be}' or '\u{6c1}' or '\u{6d5}' or '\u{7c0}' => "o"
  '\u{c02}' or '\u{c82}' or '\u{d02}' or '\u{d82}' => "o"
  'Ꮲ' or 'ᑭ' or 'ⲣ' or 'ꓑ'                  => "p"
  'գ' or 'զ' or 'ⵕ'                         => "q"
  'ʀ' or 'Ꭱ' or 'Ꮁ' or 'Ꮢ' or 'ᖇ' or 'ᴦ' or 'ⲅ' or 'ꓣ' or 'ꭇ' or 'ꭈ' => "r"
  'ƽ' or 'տ' or 'Ꮥ' or 'Ꮪ' or 'ꓢ'           => "s"
  'Ꭲ' or 'ⲧ' or 'ꓔ'                         => "t"
  'ʋ' or 'ሀ' or 'ᑌ' or 'ꓴ' or 'ꞟ' or 'ꭎ' or 'ꭒ' => "u"
  '۷' or 'Ꮩ' or 'ᐯ' or 'ⴸ' or 'ꓦ' or 'ꛟ' or '\u{5d8}' or '\u{667}' => "v"
  'ɯ' or 'ա' or 'Ꮃ' or 'Ꮤ' or 'ꓪ'           => "vv"
  'ᕁ' or 'ᕽ' or 'ᚷ' or 'ⲭ' or 'ⵝ' or 'ꓫ' or 'ꭓ' => "x"
  'ɣ' or 'ʏ' or 'ყ' or 'Ꭹ' or 'Ꮍ' or 'ᶌ' or 'ỿ' or 'ⲩ' or 'ꓬ' or 'ꭚ' => "y"
  'Ꮓ' or 'ꓜ'                                => "z"
  'ꜳ'                                       => "aa"
  'æ' or 'ӕ'                                => "ae"
  'ꜵ'                                       => "ao"
  'ꜷ'                                       => "au"
  'ꜹ' or 'ꜻ'                                => "av"
  'ꜽ'                                       => "ay"
  'ы'                                       => "bl"
  'ǁ' or '\u{5f0}'                          => "ll"
  'ю'                                       => "lo"
  'ʪ'                                       => "ls"
  'ʫ'                                       => "lz"
  'œ'                                       => "oe"
  'ꚙ' or 'ꝏ'                                => "oo"
  'ꝷ'                                       => "tf"
  'ꜩ'                                       => "t3"
  'ʦ'                                       => "ts"
  'ᵫ'                                       => "ue"
  'ꭣ'                                       => "uo"
  'ʣ'                                       => "clz"
  // Those above U+FFFF, which few fonts have. If a letter's two cases pass for different things, it
  // has the small one's shape, unless that's a digit.
  '\u{118ca}' or '\u{16f3b}'                => "3"
  '\u{118cf}'                               => "4"
  '\u{104fa}'                               => "7"
  '\u{1031a}' or '\u{1e8cb}'                => "8"
  '\u{118cc}' or '\u{118d6}'                => "9"
  '\u{102a0}' or '\u{16f40}'                => "a"
  '\u{10282}' or '\u{102a1}' or '\u{10301}' => "b"
  '\u{102a2}' or '\u{10302}' or '\u{1043d}' or '\u{1051c}' or '\u{118e9}' => "c"
  '\u{118f2}'                               => "c"
  '\u{10286}' or '\u{118c6}' or '\u{118ce}' => "e"
  '\u{10287}' or '\u{102a5}' or '\u{10525}' or '\u{118c2}' => "f"
  '\u{102cf}'                               => "h"
  '\u{10518}'                               => "k"
  '\u{1028a}' or '\u{10309}' or '\u{10320}' or '\u{10443}' or '\u{10526}' => "l"
  '\u{118c3}' or '\u{118d2}' or '\u{16f16}' or '\u{16f28}' or '\u{1e8c7}' => "l"
  '\u{10513}'                               => "n"
  '\u{10292}' or '\u{102ab}' or '\u{1042c}' or '\u{104ea}' or '\u{10516}' => "o"
  '\u{114d0}' or '\u{118c8}' or '\u{118d5}' or '\u{118d7}' or '\u{118e0}' => "o"
  '\u{10295}'                               => "p"
  '\u{104dc}' or '\u{16f35}'                => "r"
  '\u{102b0}' or '\u{10311}' or '\u{11700}' or '\u{118e3}' => "rn"
  '\u{10296}' or '\u{10448}' or '\u{118c1}' or '\u{118db}' or '\u{16f3a}' => "s"
  '\u{10297}' or '\u{102b1}' or '\u{10315}' or '\u{16f0a}' => "t"
  '\u{104f6}' or '\u{118d8}' or '\u{16f42}' => "u"
  '\u{1051d}' or '\u{11706}' or '\u{118c0}' or '\u{16f08}' => "v"
  '\u{1170a}' or '\u{1170e}' or '\u{1170f}' or '\u{118e6}' or '\u{118ef}' => "vv"
  '\u{10290}' or '\u{102b4}' or '\u{10317}' or '\u{10322}' or '\u{10527}' => "x"
  '\u{118ec}'                               => "x"
  '\u{102b2}' or '\u{118dc}' or '\u{16f43}' => "y"
  '\u{102f5}' or '\u{118c4}' or '\u{118c9}' or '\u{118e5}' => "z"
  else                                      => none
}
