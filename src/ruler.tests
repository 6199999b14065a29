// Measures text as Arial sets it, so that the chart's own estimate isn't used to judge it.
import unicode
import ./draw { Font }

// Each character, with its regular and bold widths in thousandths of an em. They were read from
// Liberation Sans, which is made to Arial's widths.
const measurements = """
  !278/333 "355/474 #556/556 $556/556 %889/889 &667/722 '191/238 (333/333 )333/333 *389/389 +584/584
  ,278/278 -333/333 .278/278 /278/278 0556/556 1556/556 2556/556 3556/556 4556/556 5556/556 6556/556
  7556/556 8556/556 9556/556 :278/333 ;278/333 <584/584 =584/584 >584/584 ?556/611 @1015/975
  A667/722 B667/722 C722/722 D722/722 E667/667 F611/611 G778/778 H722/722 I278/278 J500/556 K667/722
  L556/611 M833/833 N722/722 O778/778 P667/667 Q778/778 R722/722 S667/667 T611/611 U722/722 V667/667
  W944/944 X667/667 Y667/667 Z611/611 [278/333 \\278/278 ]278/333 ^469/584 _556/556 `333/333
  a556/556 b556/611 c500/556 d556/611 e556/556 f278/333 g556/611 h556/611 i222/278 j222/278 k500/556
  l222/278 m833/889 n556/611 o556/611 p556/611 q556/611 r333/389 s500/556 t278/333 u556/611 v500/556
  w722/778 x500/556 y500/556 z500/500 \{334/389 |260/280 }334/389 ~584/584 ¡333/333 ¢556/556
  £556/556 ¤556/556 ¥556/556 ¦260/280 §556/556 ¨333/333 ©737/737 ª370/370 «556/556 ¬584/584 ®737/737
  ¯552/552 °400/400 ±549/549 ²333/333 ³333/333 ´333/333 µ576/576 ¶537/556 ·278/278 ¸333/333 ¹333/333
  º365/365 »556/556 ¼834/834 ½834/834 ¾834/834 ¿611/611 À667/722 Á667/722 Â667/722 Ã667/722 Ä667/722
  Å667/722 Æ1000/1000 Ç722/722 È667/667 É667/667 Ê667/667 Ë667/667 Ì278/278 Í278/278 Î278/278
  Ï278/278 Ð722/722 Ñ722/722 Ò778/778 Ó778/778 Ô778/778 Õ778/778 Ö778/778 ×584/584 Ø778/778 Ù722/722
  Ú722/722 Û722/722 Ü722/722 Ý667/667 Þ667/667 ß611/611 à556/556 á556/556 â556/556 ã556/556 ä556/556
  å556/556 æ889/889 ç500/556 è556/556 é556/556 ê556/556 ë556/556 ì278/278 í278/278 î278/278 ï278/278
  ð556/611 ñ556/611 ò556/611 ó556/611 ô556/611 õ556/611 ö556/611 ÷549/549 ø611/611 ù556/611 ú556/611
  û556/611 ü556/611 ý500/556 þ556/611 ÿ500/556 Ā667/722 ā556/556 Ă667/722 ă556/556 Ą667/722 ą556/556
  Ć722/722 ć500/556 Ĉ722/722 ĉ500/556 Ċ722/722 ċ500/556 Č722/722 č500/556 Ď722/722 ď615/719 Đ722/722
  đ556/611 Ē667/667 ē556/556 Ĕ667/667 ĕ556/556 Ė667/667 ė556/556 Ę667/667 ę556/556 Ě667/667 ě556/556
  Ĝ778/778 ĝ556/611 Ğ778/778 ğ556/611 Ġ778/778 ġ556/611 Ģ778/778 ģ556/611 Ĥ722/722 ĥ556/611 Ħ722/722
  ħ556/611 Ĩ278/278 ĩ278/278 Ī278/278 ī278/278 Ĭ278/278 ĭ278/278 Į278/278 į222/278 İ278/278 ı278/278
  Ĳ735/785 ĳ444/556 Ĵ500/556 ĵ222/278 Ķ667/722 ķ500/556 ĸ500/556 Ĺ556/611 ĺ222/278 Ļ556/611 ļ222/278
  Ľ556/611 ľ292/385 Ŀ556/611 ŀ334/479 Ł556/611 ł222/278 Ń722/722 ń556/611 Ņ722/722 ņ556/611 Ň722/722
  ň556/611 ŉ604/708 Ŋ723/723 ŋ556/611 Ō778/778 ō556/611 Ŏ778/778 ŏ556/611 Ő778/778 ő556/611
  Œ1000/1000 œ944/944 Ŕ722/722 ŕ333/389 Ŗ722/722 ŗ333/389 Ř722/722 ř333/389 Ś667/667 ś500/556
  Ŝ667/667 ŝ500/556 Ş667/667 ş500/556 Š667/667 š500/556 Ţ611/611 ţ278/333 Ť611/611 ť375/479 Ŧ611/611
  ŧ278/333 Ũ722/722 ũ556/611 Ū722/722 ū556/611 Ŭ722/722 ŭ556/611 Ů722/722 ů556/611 Ű722/722 ű556/611
  Ų722/722 ų556/611 Ŵ944/944 ŵ722/778 Ŷ667/667 ŷ500/556 Ÿ667/667 Ź611/611 ź500/500 Ż611/611 ż500/500
  Ž611/611 ž500/500 ſ222/278 ƒ556/556 Ǻ667/722 ǻ556/556 Ǽ1000/1000 ǽ889/889 Ǿ778/778 ǿ611/611
  Ș667/667 ș500/556 Ț611/611 ț278/333 Ά667/722 Έ784/853 Ή838/906 Ί384/474 Ό774/825 Ύ855/927 Ώ752/838
  ΐ222/278 Α667/722 Β667/722 Γ551/601 Δ668/719 Ε667/667 Ζ611/611 Η722/722 Θ778/778 Ι278/278 Κ667/722
  Λ668/667 Μ833/833 Ν722/722 Ξ650/644 Ο778/778 Π722/722 Ρ667/667 Σ618/600 Τ611/611 Υ667/667 Φ798/821
  Χ667/667 Ψ835/809 Ω748/802 Ϊ278/278 Ϋ667/667 ά578/615 έ446/451 ή556/611 ί222/278 ΰ547/582 α578/615
  β575/610 γ500/556 δ557/606 ε446/475 ζ441/460 η556/611 θ556/541 ι222/278 κ500/558 λ500/556 μ576/612
  ν500/556 ξ448/445 ο556/611 π690/766 ρ569/619 ς482/520 σ617/684 τ395/446 υ547/582 φ648/715 χ525/576
  ψ713/753 ω781/845 ϊ222/278 ϋ547/582 ό556/611 ύ547/582 ώ781/845 Ѐ667/667 Ё667/669 Ђ865/885 Ѓ542/567
  Є719/711 Ѕ667/667 І278/278 Ї278/276 Ј500/556 Љ1057/1094 Њ1010/1062 Ћ854/875 Ќ583/610 Ѝ722/722
  Ў635/622 Џ719/719 А667/722 Б656/719 В667/722 Г542/567 Д677/712 Е667/667 Ж923/904 З604/626 И719/719
  Й719/719 К583/610 Л656/702 М833/833 Н722/722 О778/778 П719/719 Р667/667 С722/722 Т611/611 У635/622
  Ф760/854 Х667/667 Ц740/730 Ч667/703 Ш917/1005 Щ938/1019 Ъ792/870 Ы885/979 Ь656/719 Э719/711
  Ю1010/1031 Я722/719 а556/556 б573/618 в531/615 г365/417 д583/635 е556/556 ж669/709 з458/497
  и559/615 й559/615 к438/500 л583/635 м688/740 н552/604 о556/611 п542/604 р556/611 с500/556 т458/490
  у500/556 ф823/875 х500/556 ц573/615 ч521/581 ш802/833 щ823/844 ъ625/729 ы719/854 ь521/615 э510/552
  ю750/854 я542/583 ѐ556/556 ё556/556 ђ556/611 ѓ365/417 є510/552 ѕ500/556 і222/278 ї278/281 ј222/278
  љ906/969 њ812/906 ћ556/611 ќ438/500 ѝ559/615 ў500/556 џ552/604 Ѳ778/778 ѳ556/611 Ґ489/487 ґ411/447
  Ẁ944/944 ẁ722/778 Ẃ944/944 ẃ722/778 Ẅ944/944 ẅ722/778 Ỳ667/667 ỳ500/556 ‐333/333 ‑333/333 –556/556
  —1000/1000 ―1000/1000 ‗552/552 ‘222/278 ’222/278 ‚222/278 ‛222/278 “333/500 ”333/500 „333/500
  †556/556 ‡556/556 •350/350 …1000/1000 ‰1000/1000 ′188/240 ‹333/333 ›333/333 ‼500/604 ‾333/333
  \u{2044}167/167 ⁿ365/396 ₣556/556 ₤556/556 ₧1094/1094 €556/556 ℅885/885 ℓ323/489 №1073/1115 ™1000/1000
  Ω768/768 ℮600/600 ⅛834/834 ⅜834/834 ⅝834/834 ⅞834/834 ←1000/1000 ↑500/500 →1000/1000 ↓500/500
  ↔1000/1000 ↕500/500 −584/584
  """

const widths: Map<Char, (Int, Int)> = read_widths()

fn read_widths() -> Map<Char, (Int, Int)> {
  var all = Map<Char, (Int, Int)>()
  all[' '] = (278, 278)
  for entry in measurements.words() {
    letter = entry.char_list()[0]
    [regular, bold] = entry[letter.utf8_size()..].split('/').filter_map(digits => digits.to_int())
      else panic("{entry} isn't a measurement")
    all[letter] = (regular, bold)
  }

  all
}

pub fn letters() -> List<Char> { widths.keys() }

pub fn width(words: Str, font: Font) -> F64 {
  var thousandths = 0
  for letter in unicode.nfc(words).chars {
    (regular, bold) = widths.get(letter) else panic("{letter} wasn't measured")
    thousandths += if font.is_bold { bold } else { regular }
  }

  F64(thousandths) * font.size / 1_000.0
}
