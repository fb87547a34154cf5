// These tests run the real main on a simulated machine.
import file_details
import random
import sim
import server/scenarios { CommandResult, main_host, run_command, write_file }
import ./samples { from_hex }
import ./seeds

fn with_tool(scene: fn()) {
  scenarios.run(main, autostart: false, files: [("good.bin", samples.good(1024))], scene)
}

// Returns the lengths in the table's first column.
fn lengths(report: Str) -> List<Text> {
  rows = report.lines().filter(line => line.size == 73 and line.starts_with("    "))
  rows[1..].map(row => copy row[..19].trim())
}

test "a good generator passes, from a file or from standard input" with scenarios {
  expected = """
    Testing 32-bit words by 106 measures. A good generator fails at most 1 run in 1,000.
    The limit and the worst result are in standard deviations (sd).

                 length   passed   failed  skipped    tried    limit    worst
                  2 KiB     3234        0      264     3234     5.77     3.76
                  4 KiB     3267        0      231     6501     6.01     3.78

    PASSED: no trouble in 4 KiB (1,024 words).
    Skipped for lack of data: 231 tests, starting with agreement at 1,024 words.

    """

  with_tool(() => {
    expect run_command("good.bin") == CommandResult { stdout: expected }
    expect run_command(each("", "-"), input: samples.good(1024))
      == CommandResult { stdout: expected }
  })
}

test "the last length is the whole input, even if it ends inside a word" with scenarios {
  with_tool(() => {
    input = samples.good(1025)[..4097]

    expect lengths(run_command("", input).stdout) == ["2 KiB", "4 KiB", "4,097 B"]
    expect lengths(run_command("-w 64", input).stdout) == ["4 KiB", "4,097 B"]
    expect lengths(run_command("-w 8", input[..1500]).stdout) == ["512 B", "1 KiB", "1,500 B"]
  })
}

test "an input or a limit that's a byte either side of a length ends just there" with scenarios {
  (size, expected) =
    each((1023, "512 B, 1,023 B"), (1024, "512 B, 1 KiB"), (1025, "512 B, 1 KiB, 1,025 B"))

  with_tool(() => {
    expect lengths(run_command("-w 8", samples.good(300)[..size]).stdout).join(", ") == expected
    expect lengths(run_command("-w 8 -n {size} good.bin").stdout).join(", ") == expected
  })
}

test "too little data isn't a pass" with scenarios {
  with_tool(() => {
    result = run_command("", input: samples.good(each(0, 255, 256, 287)))

    expect result.exit_code == 3 and not result.stdout.contains("PASSED")
    expect result.stdout.ends_with("B is too little to test. It takes at least 288 words.\n")
  })
}

test "a stuck bit fails once its 256th word is whole, but a pass takes 288" with scenarios {
  with_tool(() => {
    top_bit_stuck = samples.words(256, 1, (word, _) => word | (1 << 31))
    result = run_command("", input: top_bit_stuck[..each(1021, 1022, 1023)])

    expect result.exit_code == 3
    expect result.stdout.ends_with("B is too little to test. It takes at least 288 words.\n")
    expect run_command("", input: top_bit_stuck).exit_code == 1
    expect run_command("", input: samples.good(288)[..each(1024, 1151)]).exit_code == 3
    expect run_command("", input: samples.good(288)).exit_code == 0
  })
}

// Bit 0 of this generator just alternates.
fn congruential(count: Size, seed: u32) -> List<u8> {
  samples.words(count, 1, (_, earlier) => 1_664_525 *% (earlier.last() else seed) +% 1_013_904_223)
}

test "a generator whose words were never compared doesn't pass" with scenarios {
  with_tool(() => {
    for seed in 1..=3 { write_file("{seed}.bin", congruential(256, u32(seed))) }

    expect run_command(each("1.bin", "1.bin 2.bin 3.bin")).exit_code == 3
    expect run_command("", congruential(257, 1)).exit_code == 1
  })
}

test "it reports the length at which trouble first appears" with scenarios {
  with_tool(() => {
    input =
      samples.words(4096, 1, (word, earlier) => if earlier.size < 1024 { word } else { word | 8 })
    result = run_command("", input)

    expect result.exit_code == 1
    expect result.stdout.contains("\nFAILED: trouble first appears at 8 KiB (2,048 words).\n")
  })
}

test "it stops once a position is to blame, unless it's told to keep going" with scenarios {
  with_tool(() => {
    input = samples.words(2048, 1, (word, _) => word | 8)
    stopped = run_command("", input)
    finished = run_command("--keep-going", input)

    expect lengths(stopped.stdout) == ["2 KiB"]
    expect lengths(finished.stdout) == ["2 KiB", "4 KiB", "8 KiB"]
    for result in [stopped, finished] {
      expect result.exit_code == 1
      expect result.stdout.contains("trouble first appears at 2 KiB (512 words).\n")
      expect result.stdout.contains("Bit positions involved: 3\n")
    }
  })
}

test "it reads on after a pooled test fails, to find the positions" with scenarios {
  with_tool(() => {
    // Every bit is 1 about 53% of the time.
    var rng = random.new(7)
    input = samples.words(1 << 15, 1, (word, _) => {
      var extra = u32.max_value()
      for _ in 0..4 { extra &= u32.wrap(rng.next()) }
      word | extra
    })

    report = run_command("", input).stdout
    (first, some(last)) =
      report.cut_text("No bit position fails by itself.\n") else panic("{report}")

    expect first.contains("trouble first appears at 2 KiB")
    expect last.contains("Bit positions involved: ")
    expect not lengths(report).has("128 KiB")
  })
}

test "--max-bytes sets the last length" with scenarios {
  with_tool(() => {
    expect lengths(run_command("good.bin -n 2K").stdout) == ["2 KiB"]
    expect lengths(run_command("good.bin -n 3000").stdout) == ["2 KiB", "3,000 B"]
    expect lengths(run_command("good.bin -n 1G").stdout) == ["2 KiB", "4 KiB"]
    expect run_command("good.bin -n 0").exit_code == 3
  })
}

test "--lag finds a repeat at a distance that isn't a standard one" with scenarios {
  with_tool(() => {
    input = samples.words(1024, 1, (word, earlier) => {
      if earlier.size < 607 { word } else { (word & ~4) | (earlier[earlier.size - 607] & 4) }
    })

    expect run_command("", input).exit_code == 0

    report = run_command("--lag 607 --lag 4294967296", input).stdout
    expect report.contains("Bit positions involved: 2\n")
    expect report.contains("bit 2 equals itself from 607 words earlier: 417 of 417 (100.000%)\n")
  })
}

test "--tallies lists every test" with scenarios {
  with_tool(() => {
    result = run_command("--tallies -w 8", input: List.filled(256, u8(0b0000_0001)))
    lines = result.stdout.lines()

    expect result.exit_code == 1 and lines.size == 1 + 58 * 9
    expect lines[0] == "bytes\tmeasure\tdistance\tposition\ttrials\thits\tverdict"
    expect lines[1] == "256\tbalance\t0\tpooled\t2048\t256\tfailed"
    expect lines[2] == "256\tbalance\t0\t0\t256\t256\tfailed"
    expect lines[11] == "256\ttransitions\t1\t0\t255\t255\tskipped"
    expect lines.last() == "256\tagreement\t524288\t7\t0\t0\tskipped"
  })
}

test "longer odds raise the limit" with scenarios {
  with_tool(() => {
    expect run_command("good.bin --odds 1000000000").stdout.contains("     3234     7.81 ")
  })
}

test "errors exit with 2, and give no verdict" with scenarios {
  with_tool(() => {
    expect run_command("x")
      == CommandResult { exit_code: 2, stderr: "bit-inspector: \"x\": no such file or folder\n" }

    result =
      run_command(each("-w 7", "-w 128", "--odds 1", "--lag 0", "-n lots", "-n -1", "good.bin -"))
    expect result.exit_code == 2 and result.stdout == ""
  })
}

// The tests from here on are about getting no pass for less than was asked for. At these odds, the
// owner's samples of text can pass for random bytes.
const lenient: Str = "-w 8 --odds 1000000000000"

const fair_300: List<u8> = from_hex("""
  73307e73235b4778cdbdd1a15065ca9fc3a2c89551342931dba13836db91765ac2a7795e3778df87d8b469754153dcab
  c89e4b28dcad2365d1bad1bec38f4d53dbaecaa57a58c893392f5b4cc89cd3b54f457d3bd2bb324bd8bf4777c88c7033
  475dc484d5af693dd5a1caa1d6a052282e7b307d3070cca3ce9c3424d291c8ba625a787dcb92cf9b287464365f4bd290
  d99f2c29d689786b474e75434178ce855e5ed4814975d88672764c437e54dd9fde907b294f27ce866b697c75356ecebd
  307c43275c33d0a87c3937705c3cdf83d780c3a5555bd7ad6b3ad1924220cb9b2e784f243c66d2bad586cdb1db9cca8d
  332fceb039314c20db86dfb532496850c9b0d4913864346c7e46cfb3cc96cbabc391d69a3f45c6b86268cb99243fdda1
  cbaad5be536fc78646444b6e
  """)

const fair_512: List<u8> = from_hex("""
  c7a77956dca07c6dd399cfbac6a2c5807e67ce88435057416e2272562e4ddfb6c5847d2ccca54f4cceb66928cbb05b6c
  dd8c7c40d2aa6c20d1bb7726d1bc526ed490525bd5a246673e4e336fcc93445f4775d3ae4d7b77472e78cab2d1817747
  d6bf6f37da8ccfa87b517853dca17867c8ad624cdf9c4444cc9a6e6a7b546941da8c5b207546df90444fcd943e4b3c33
  c2a74c2ac59b6e496145de8346253b45c7957037d7a54953cf867c59d8bbd39b7c41c9937546d28e7b75c488ccbc6573
  3638d9a8c393d3aa745f2541d4bc4a7ed3976b2a456a3150377b737bd6a9d9b9576660582a3fd3ba4668d5a76f74c6a5
  675e7b3fc8847140da90702a72793a67dca66e20da957634637bd4804e73c99a497c3d5cc58c5d3ad79e41204352d19f
  d4975c347448c9b17761d5874457716b3b60c683ca865750cdb54c35d8b17d5addb9da87407a2b2e354f4e6dc98a6a2c
  c99b4956cca6dca45d7170692a427848dbabc8b67e6bde87c38652346763cc8a5f55d98c685bd1bacb894823d2a94d34
  dfadc4b9cbb77940deaf79637b6ad797d4ab7729316d327b2954cf8bd4aa784331773a68cb8825444655dba5ccbfcbbc
  7040d18b6e5c6f396c294d67d087d4b65368da91cfae7d273c642e7ada907648c8a976605e552f535043df8a497c5f5b
  de8f5841df857656db8554402254d1a7d5a9527a205bce8d6749c5bf5035476c
  """)

const ascii_300: List<u8> = from_hex("""
  2f266c4923772e283432792244765871574c245d603e65365d626b6b6d2c612b3a3047353323546d646e376022466c38
  656a532d432c2a4244332d392d23293026677a65704054594f79595b674523236f4d283658793f6d686f3a346a442164
  724d5c5c485945473d482a2620315f3778446a61337362482c3a4d275e4b78706867286f324c445b5e6f295f53744668
  67577c24474c5c593d5d336c6a7272354d326d5c2a433e4c27445d773f422062274057276a606a6b332046546673553d
  5f562c3d432172356a48542c24222449792025682d3c60266964316f50374b6d3264772e7a712f6d5d546c46722c675e
  5a245c3837362b623d623d545e7c2b4778425c3d233646273e2641387d5730742e726d6061684879356744724c63205a
  6f775b6c3f2734433327392d
  """)

fn lenient_report(exit_code: u8, measures: Int, rest: Str) -> CommandResult {
  stdout = """
    Testing 8-bit words by {measures} measures. A good generator fails at most 1 run in 1,000,000,000,000.
    The limit and the worst result are in standard deviations (sd).

                 length   passed   failed  skipped    tried    limit    worst
    {rest}

    """

  CommandResult { exit_code, stdout }
}

test "just enough for a lag and for --max-bytes is a pass" with scenarios {
  with_tool(() => {
    result = run_command("{lenient} --lag 44 --max-bytes 300", fair_300)

    expect result == lenient_report(0, 59, """
                    300 B      432        0       99      432     8.41     7.58

      PASSED: no trouble in 300 B (300 words).
      Skipped for lack of data: 99 tests, starting with agreement at 64 words.
      """)
  })
}

test "a lag that's one word short isn't a pass" with scenarios {
  with_tool(() => {
    result = run_command("{lenient} --lag 45", fair_300)

    expect result == lenient_report(3, 59, """
                    300 B      423        0      108      423     8.41     7.58

      SKIPPED: no trouble in 300 B (300 words), but that is too little for what was asked.
      Agreement at 45 words takes at least 301 words.
      Skipped for lack of data: 108 tests, starting with agreement at 45 words.
      """)
  })
}

test "a standard distance can't be skipped once it's named" with scenarios {
  with_tool(() => {
    write_file("out.bin", fair_300)
    result = run_command("{lenient} --lag 64 --lag 2 out.bin")

    expect result == lenient_report(3, 58, """
                    300 B      423        0       99      423     8.41     7.58

      SKIPPED: no trouble in 300 B (300 words), but that is too little for what was asked.
      Agreement at 64 words takes at least 320 words.
      Skipped for lack of data: 99 tests, starting with agreement at 64 words.
      """)
  })
}

test "a lag takes whole words, of any size, and with --tallies too" with scenarios {
  (width, lag) = (each(8, 16, 32, 64), each(1, 33, 300))
  input = samples.good(2000)[..(lag + 256) * width / 8]

  with_tool(() => {
    for (size, is_short) in [(input.size, false), (input.size - 1, true)] {
      listed = run_command("-w {width} --lag {lag} --tallies", input[..size])
      skipped = listed.stdout.lines().filter(line => {
        line.starts_with("{size}\tagreement\t{lag * width}\t") and line.ends_with("\tskipped")
      })

      expect listed.exit_code == if is_short or lag + 256 < 288 { 3 } else { 0 }
      expect skipped.is_empty() == not is_short and not listed.stdout.contains("SKIPPED")
    }
  })
}

test "a lag that --max-bytes leaves no room for isn't a pass" with scenarios {
  with_tool(() => {
    result = run_command("good.bin --lag 33 -n 1152")

    expect result.exit_code == 3
    expect result.stdout.contains("\nAgreement at 33 words takes at least 289 words.\nSkipped for ")
    expect run_command("good.bin --lag 1 -n 1K").stdout.ends_with(" at least 288 words.\n")
  })
}

test "a file that's one byte short of --max-bytes isn't a pass" with scenarios {
  with_tool(() => {
    write_file("out.bin", fair_300)
    result = run_command("{lenient} --max-bytes 301 out.bin")

    expect result == lenient_report(3, 58, """
                    300 B      423        0       99      423     8.41     7.58

      SKIPPED: no trouble in 300 B (300 words), but that is too little for what was asked.
      The input ended before the 301 B of --max-bytes.
      Skipped for lack of data: 99 tests, starting with agreement at 64 words.
      """)
  })
}

test "nor is a pipe that ends early, just at one of the lengths" with scenarios {
  with_tool(() => {
    result = run_command("{lenient} --max-bytes 1G", fair_512)

    expect result == lenient_report(3, 58, """
                    512 B      450        0       72      450     8.41     7.69

      SKIPPED: no trouble in 512 B (512 words), but that is too little for what was asked.
      The input ended before the 1 GiB of --max-bytes.
      Skipped for lack of data: 72 tests, starting with agreement at 512 words.
      """)
  })
}

test "each lag that fell short is listed once, shortest first, and then the size" with scenarios {
  with_tool(() => {
    result =
      run_command("{lenient} --lag 1000 --lag 45 --lag 44 --lag 1000 --max-bytes 1K", fair_300)

    expect result == lenient_report(3, 61, """
                    300 B      432        0      117      432     8.41     7.58

      SKIPPED: no trouble in 300 B (300 words), but that is too little for what was asked.
      Agreement at 45 words takes at least 301 words.
      Agreement at 1,000 words takes at least 1,256 words.
      The input ended before the 1 KiB of --max-bytes.
      Skipped for lack of data: 117 tests, starting with agreement at 45 words.
      """)
  })
}

test "a failure is reported as one, however short the input fell" with scenarios {
  with_tool(() => {
    result = run_command("{lenient} --lag 1000 --max-bytes 1M", ascii_300)

    expect result == lenient_report(1, 59, """
                    300 B      385       38      108      423     8.41    17.32

      FAILED: trouble first appears at 300 B (300 words).

      At 300 B, 38 tests fail.
      Bit positions involved: 7
      Suspects, still within the limit: 5
           bit   failed    worst  the worst test
             7       33    17.32  bit 7 is 1: 0 of 300 (0.000%)
        pooled        5     8.84  agreement at 31 words: 1,281 of 2,152 (59.526%)
      Bit positions that are always 0: 7. If that's by design, try --bits 0-6.
      Skipped for lack of data: 108 tests, starting with agreement at 64 words.
      """)
  })
}

test "under 288 words, the report only says that there's too little to test" with scenarios {
  with_tool(() => {
    result = run_command("{lenient} --lag 1000 --max-bytes 1K", fair_512[..130])

    expect result == lenient_report(3, 59, """
                    130 B        0        0      531        0        -        -

      SKIPPED: 130 B is too little to test. It takes at least 288 words.
      """)
  })
}

test "--max-bytes is met to the byte, by a file or a pipe, and with --tallies too" with scenarios {
  (size, exit_code) = each((2048, 0), (4095, 0), (4096, 0), (4097, 3), (8192, 3))
  command = "-n {size} {each("good.bin", "-")} {each("", "--tallies", "--keep-going")}"

  with_tool(() => {
    expect run_command(command, input: samples.good(1024)).exit_code == exit_code
  })
}

test "with --keep-going, a failure's report is the same when the input falls short" with scenarios {
  input = samples.words(1024, 1, (word, _) => word | 1)

  with_tool(() => {
    result = run_command("-k --lag 1024 -n 1M", input)

    expect result.exit_code == 1
    expect result == run_command("-k --lag 1024", input) and not result.stdout.contains("SKIPPED")
  })
}

// The tests from here on are about --bits. In the owner's samples, only each byte's low six bits
// are fair.
const six_bits_600: List<u8> = from_hex("""
  69537246494c6e475b444b7775485e4b76474f5c4772465c45516575524f67574d586f4c48475a3f76687b7a6e665f57
  5f4a663f6b7964494f75556b537e754549686b6c3f7a484b627c4847677964716c427b6d554e3f475b64505f72723f4a
  55797363517763756d705d534a56535d5d417e5761644052756f6850467a727273724d7d734758485a78544e6b464d40
  534c6e43495a7053606c6e7c4f4e7e7b7d7d674a524d6b617d54425a6e5243664b616e556d5c6a5c585e735d593f6d43
  43637c61586c796c6e4a5c4d5d7c596b5a7d407d6c4a4f71597d56776a4b727b734a54555043537b527c6c535042414d
  5177585b43605b655e69617550476d7a755053427857405356527c4f47697d4d475f5863454c79434878695963797d5f
  61597951754f727868495e76495b664f536e5260517b5c4c727e545c5477736b75596d684b6e426b7a7842716a65484e
  5d4d4a616245576250766173533f694b634757764962424b614a5c48614f7a416b756250455e4e546146575967675a65
  7956626c4260444142587c5f794d773f72675b5d6b5951736c46504149607754474a70645f65457a5754627940616e6a
  695f44675b6d57406a704a7c63595f404b614b527345724266665d4a5371693f536452457651425d4a4345516e4d7079
  46425f7e61407a484b487c6049615e5a5d7a3f70497d64455949526a606651417d477e624c5b7e65647b7b7b4f59674a
  7c42657a497962715a5a494b52616e50634e6e5d3f7e724354407e79736652756c70684f6a40696b724f594165606f48
  7271496e766346634d4664535f627768586f7643735a4a46
  """)

const copies_across_gaps: List<u8> = from_hex("""
  747851647e4750547c756a65666060725e677c734e5554485b3f5d796b797750585f4b576a4b695f6f6158437470745a
  71626a477e636e515a4b635e7172787766425044767c3f4148737a795f4d5d53524c7b4b4540505c45665060764e4d49
  675871605c4140667a63685f7d5f5f4374664642583f754a615c776e5d3f456a756e73584164485b3f5967585d7b5d61
  644c3f575c3f75465272465a4352744646567278694f4b556a59577a4566706e6b79554c414a634a6d754e5b716c6776
  4a477c596f7959696f7d43745e734470447a49476058496b6f636a45606863664048435c4d7d7b7160767e517e574066
  525e69697b6f4b5973545e7548457c6955764c49614a5b4d757e79575c51747a5f4f656462626e616058795f575e5f53
  6458694973605e5d4d7b454c417c5d796f45645c4f475859496f577861404c6d5b456e6b53445a61445a4168756e5766
  485b457e7d49754c73524a5572627464667446666c7574426e5973725a417654764e4b736e7b5550404652724a6f5552
  6c655454484d717e596750447c6947704a555c73587d575a457254706c4f535e594544684f717a6774665e77706e7979
  5742407e7b5f797b577c734c49516c776e4b794544504a694b47705042484f59517e65545c496d615468637a53607c5b
  615e696f455857725462687154604e476e794d61726e61706e536e6b4b795d57466460666841445c536476746e47507e
  5d454246406c674c6d5d7566505a6f7d5550405e53784d495362726040466c793f5f554044464272565e55464c415853
  74587556664867467c4170767a4b79575c4d615c454e6b61
  """)

const six_bits_521: List<u8> = from_hex("""
  486c58797142465c724578465e5f5c45545668407a6675603f485f715c7467737e425f4b56556d70574065726e4e6a71
  6a73484f766c5f71587b646c5e774463436b535e504b596250787b5e546f6d5b73705a667c5a5d795061786f5f735b50
  4f4b627143526741714b565d69584d486e665848674b5c645073646d737b506356436e6c74437b5f736d4c57654e625c
  4573455477596653704567565d3f60776c404e6445465f4e44685a6c4b75725c634b6c76786b79465a76507e58456156
  545e615f47556d6c744b596751517e7d5e5e4078516c6651525e6a4f7655537b735a4e65416e7e5a45476366594e6779
  4e5469787b6e65554945417b7e4a6a614d7e777e5869416d4b64605f4a5143437252656f57554d676970576d685d6f51
  6f605e47454d73465b3f763f54664a525d545178734b45787d585b6f40447652644947756b4878415655706540786c59
  7c4a697a7653734a476a66756f7d51666b43585c794a526f756e5e7872614e5d57594e5c604c58607e5d7a5c4e4a7449
  78514e4d7a7255587c4b516f47735e466f45415b7a664f51764b594e6d556e6b41604f5e6f6d7e456d4c6d694e445f60
  6d587942784e427e4e4961575365705260627841436b537e7d44444957727c5479725d496e6a5b6750455b556e7b6a7b
  716d68406a7d6a5d425f7a45525262716248616d51444c59764c6e645e5249666b6e5f6c736a476b69
  """)

const six_bits_511: List<u8> = from_hex("""
  7d6f5f5e6c53515a407a737972665548526667606b49584a56666d7b6d76487e685663604255625e425b46737959644c
  595e4750464a496b514058624169435b6969437e736b564775454b6a3f73607b4143686847756a544b42535a524b6d6e
  766c536a5d617d44677a636e635060417c4c6e535d734b43514f475a57616e535654436c5f783f5b6c717a5b69434d41
  48736c475d7074705c43604261775e5d6d5a697663663f5b547d625166644b6a407e5f5468795b465a6e457857775166
  434e53415166536d4c557b724b756b726a445e594144515d774d424668484e4f7e517640565c524e6d3f496c5b5c4962
  5641616248455946746e624169457a646a746273766875715371717452405e60705e594e4b4446736978687a407c7c6b
  705e706d48726269495c61617c6c7d5c52486e5a556e5e56537a564569706e764f745360704d6e6d66794b637265794e
  797d565340506e7e5e6f6b7060425940614756676369605e61784b3f4b595076656f4578706e45657477606d5e715058
  6f485a6a494a797072753f434d7b7b77757c564878727e51415d597345656a717a4f4b5c49414d3f4b5b7a47596a7d47
  7551744652696a58405763614b6871606672754667665f707760675950465a6f7b7e526e6b597a46684148746944635c
  7865595a7a73785a5a4757774f4651493f5741553f5c655b54525a4c7b4c59
  """)

const six_bits_1200: List<u8> = from_hex("""
  4b46755c607876534751455479655d68536761695b535d7244697053655c4b597b5357776a734e446d4f5a49657e6c42
  3f4b597e63664b59517c625d66444c406c58536646566a6c797d5f6a6e564e66487a4c4e54727b4444454c7450756d49
  6f546e554b6a407d6653614c4d5e4e533f624f697b5f5445606e5964735a505e5e4c414d467e5a5d4b5553614376724e
  654f4a5b5d5f475f496b4c455b56666b4a7b5741687474444b5f5255536c515a595c6a48407d443f6a484859466e744b
  6c543f3f516166467b557771664e48605d5e597a5e3f4672726b70734b5d6b766740667e424e7c7574667a526a5b4a6d
  727b44656a4b625778745e4f5b45705771626a536e555c6c72673f685854724140564d5f7a606d4c70516075496a7862
  656e6770473f3f6e42474f707967537a44697d5140625258457256635e654375744a703f6e6369543f466c5159475467
  55674666716e5762677c596978734d616e7268717c624e5a797454684553637c744963726e72644f61794145676d6e61
  5f484c744e6755564f73726b73723f6b6c57527464515b6b487448405e77735b6350535c5e4f6444706450716348625b
  5c674c6e4a6e42494f695b407a517963477944457b4e7d5c656b6a5d5b5a64435c564362766f48634b4e7371745c476f
  6a60497d51777a7a586b584e7355645849427859596159654242486d5a7541616d54686d674d45566d75437a4d6b4d53
  6e7c7e4a6b687c504d60715a6d60425863777154775151414e5b7043414b7b455a49696b7b7e5a405f5a6d704d4c5059
  787a7848467c55735e7c7c524f3f70485e5d40725c445f4c5940447b46735e5c45746145537b427d4d4c575254694d70
  4049434a4946657a72405a43577a5a4f5a764e4b6d4c4b5e4c4b6f63666765523f6a58404a49454e5b717a745a4a4247
  43517747576578605160666c4369704c5478547c69635f4174426b5d6d6a405e6b4a544d4468766b6e484f7a545b465f
  744b5b5b644161774f56785564725f6b60434b5a61524848726649484841496e49524e3f6379564c6066727456784c7a
  6b695a43715c4d5a6c6a634158494b5467615745527d4c4771604b5c4748654162506d6e56516f606f6e554e5f556470
  435c585c716e5e7c6140464c706f5e64437c787e4e4e7a7e4b734f7e7d565d7678474f5848626e787c5e6b47495c7d5b
  704e4777475e55685b4c4a7d617b7a504979684c5a636e484f7c7d605741437c445d3f516e527169456f575d427a4a79
  5b446478515866685948734355416e7d5d487d6f7e5b5b587c59677a625c694474566b74426f545e4053617a7c715161
  5e4f63755351516947555d76554a7974605c5362744c46774d426549645651754970664e795f3f6f587749607057605e
  746e6049477c5b6941787c6b577b695d774b5a7473515d6f6e703f6e505c5b624e44517375497c7a6a6d6c7768567d42
  54726f4e655a5f596f666054487a4559417462434840564a5f40565d56615e42434e4a4b59537c6a496c6865757d616a
  474a6154614b484661506a6b7e52584653767165425d67497c4c485358797b5d4b7c775141585b4d7a5e61766a47435d
  435c655b7a58575a67615054475c7b6b6772686747684b6546695e53565f7b4359694f6e7c67494d4871777d48605c79
  """)

test "a stuck bit that's left out doesn't prevent a pass" with scenarios {
  with_tool(() => {
    result = run_command("-w 8 --bits 0-5", six_bits_600)

    expect result.exit_code == 0
    expect result.stdout == """
      Testing bits 0-5 of 8-bit words by 54 measures. A good generator fails at most 1 run in 1,000.
      The limit and the worst result are in standard deviations (sd).

                   length   passed   failed  skipped    tried    limit    worst
                    512 B      322        0       56      322     5.40     3.26
                    600 B      322        0       56      644     5.52     3.17

      PASSED: no trouble in bits 0-5 of 600 B (600 words).
      Skipped for lack of data: 56 tests, starting with agreement at 512 words.

      """
  })
}

test "distances count chosen bits, and positions keep their own numbers" with scenarios {
  with_tool(() => {
    write_file("out.bin", copies_across_gaps)
    result = run_command("-w 16 --bits '8-11, 0-3,2' out.bin")

    expect result.exit_code == 1
    expect result.stdout == """
      Testing bits 0-3, 8-11 of 16-bit words by 58 measures. A good generator fails at most 1 run in 1,000.
      The limit and the worst result are in standard deviations (sd).

                   length   passed   failed  skipped    tried    limit    worst
                    600 B      420        3       99      423     5.40    17.32

      FAILED: trouble first appears at 600 B (300 words).

      At 600 B, 3 tests fail.
      Bit positions involved: 0, 3, 8, 11
           bit   failed    worst  the worst test
             0        1    17.29  bit 0 differs from bit 11 from 1 word earlier: 0 of 299 (0.000%)
             3        1    17.32  bit 8 differs from bit 3 in the same word: 0 of 300 (0.000%)
             8        1    17.32  bit 8 differs from bit 3 in the same word: 0 of 300 (0.000%)
            11        1    17.29  bit 0 differs from bit 11 from 1 word earlier: 0 of 299 (0.000%)
        pooled        1    12.64  transitions: 890 of 2,399 (37.099%)
      Skipped for lack of data: 99 tests, starting with agreement at 64 words.

      """
  })
}

test "one chosen bit has a pooled test too, and transitions stands in for --lag 1" with scenarios {
  distances = List.filled_by(33, i => i) + List.filled_by(11, i => 64 << i)
  hits = [
    131, 118, 122, 147, 134, 139, 120, 121, 132, 127, 121, 120, 114, 126, 114, 122, 130, 118,
    124, 122, 112, 118, 122, 131, 130, 109, 122, 113, 98, 111, 118, 117, 106, 102, 62, 4, 0, 0,
    0, 0, 0, 0, 0, 0,
  ]

  var stdout = "bytes\tmeasure\tdistance\tposition\ttrials\thits\tverdict\n"
  for index, distance in distances {
    measure = ["balance", "transitions", "agreement"][min(distance, 2)]
    tally = "{max(261 - distance, 0)}\t{hits[index]}"
    verdict = if distance <= 5 { "passed" } else { "skipped" }
    for position in ["pooled", "2"] {
      stdout.add("521\t{measure}\t{distance}\t{position}\t{tally}\t{verdict}\n")
    }
  }

  with_tool(() => {
    expect run_command("-w 16 --bits 2 --lag 1 --tallies", six_bits_521)
      == CommandResult { exit_code: 3, stdout }
  })
}

test "a pass takes 288 whole words, whichever bits are chosen" with scenarios {
  with_tool(() => {
    result = run_command("-w 16 --bits 0-4", six_bits_511)

    expect result.exit_code == 3
    expect result.stdout == """
      Testing bits 0-4 of 16-bit words by 52 measures. A good generator fails at most 1 run in 1,000.
      The limit and the worst result are in standard deviations (sd).

                   length   passed   failed  skipped    tried    limit    worst
                    511 B       16        0      296       16     4.71     3.38

      SKIPPED: 511 B is too little to test. It takes at least 288 words.

      """
  })
}

test "--lag and --max-bytes are still in the input's own words and bytes" with scenarios {
  with_tool(() => {
    write_file("out.bin", six_bits_1200)
    result = run_command("--bits 25 --lag 45 --max-bytes 2K out.bin")

    expect result.exit_code == 3
    expect result.stdout == """
      Testing bit 25 of 32-bit words by 45 measures. A good generator fails at most 1 run in 1,000.
      The limit and the worst result are in standard deviations (sd).

                   length   passed   failed  skipped    tried    limit    worst
                  1,200 B       66        0       24       66     5.13     1.85

      SKIPPED: no trouble in 1,200 B (300 words), but that is too little for what was asked.
      Agreement at 45 words takes at least 301 words.
      The input ended before the 2 KiB of --max-bytes.
      Skipped for lack of data: 24 tests, starting with agreement at 45 words.

      """
  })
}

test "a lag takes whole words too, though an unfinished one has all its trials" with scenarios {
  (lag, bits) = (each(32, 45), each("3", "0-7"))
  input = samples.good(lag + 256)

  with_tool(() => {
    short = run_command("--bits {bits} --lag {lag}", input[..input.size - 1])

    expect short.exit_code == 3 and short.stdout.contains(" takes at least {lag + 256} words.\n")
    expect run_command("--bits {bits} --lag {lag}", input).exit_code == 0
  })
}

test "a chosen bit that's stuck fails, even in an unfinished 256th word" with scenarios {
  input = samples.words(256, 1, (word, _) => word | 8)

  with_tool(() => {
    expect run_command("--bits {each("3", "0-7")}", input[..each(1021, 1024)]).exit_code == 1
  })
}

test "the PASSED line names a single chosen bit" with scenarios {
  with_tool(() => {
    report = run_command("--bits 5 good.bin").stdout

    expect report.contains("\nPASSED: no trouble in bit 5 of 4 KiB (1,024 words).\n")
  })
}

test "a bad list is an error that names --bits" with scenarios {
  command = each(
    "--bits 0-16 -w 16",
    "--bits 32",
    "-w 64 --bits 64",
    "--bits ''",
    "--bits 1,,2",
    "--bits 3-2",
    "--bits -1",
    "--bits x",
    "--bits",
  )

  with_tool(() => {
    result = run_command(command, six_bits_600[..40])

    expect result.exit_code == 2 and result.stdout == "" and result.stderr.contains("--bits")
  })
}

test "choosing every bit is exactly like leaving the option out" with scenarios {
  width = each(8, 64)
  options = "-w {width} {each("", "--tallies")}"
  input = each(samples.good(600), six_bits_1200 + six_bits_1200)

  with_tool(() => {
    expect run_command("{options} --bits 4-{width - 1},0-3", input) == run_command(options, input)
  })
}

test "what's in the bits that are left out changes nothing" (
  mask: u32,
  stuck: u32,
  cut: u8,
  is_listed: Bool,
) with scenarios {
  chosen = mask | (u32(1) << (cut % 32))
  positions = List.filled_by(32, bit => bit).filter(bit => ((chosen >> bit) & 1) == 1)
  list = positions.map(bit => "{bit}").join(",")
  command = "-k --bits {list} {if is_listed { "--tallies" } else { "" }}"
  size = 4 * 560 - Int(cut)

  // The bits that are left out are fair, all 0, all 1, or copies of their neighbors.
  inputs = List.filled_by(4, kind => samples.words(560, 1, (word, _) => {
    own = word & chosen & ~stuck
    own | ([word, 0, u32.max_value(), own.rotate_left(1)][kind] & ~chosen)
  }))

  with_tool(() => {
    expected = run_command(command, inputs[0][..size])
    expect expected.exit_code <= 1
    for input in inputs[1..] { expect run_command(command, input[..size]) == expected }
  })
}

test "a bit that's always 0 gets a hint, and still fails" with scenarios {
  with_tool(() => {
    result = run_command("-w 8 {each("--bits 4-7,0-3", "")}", six_bits_600)

    expect result.exit_code == 1
    expect result.stdout == """
      Testing 8-bit words by 58 measures. A good generator fails at most 1 run in 1,000.
      The limit and the worst result are in standard deviations (sd).

                   length   passed   failed  skipped    tried    limit    worst
                    512 B      335      115       72      450     5.40    22.63

      FAILED: trouble first appears at 512 B (512 words).

      At 512 B, 115 tests fail.
      Bit positions involved: 6-7
           bit   failed    worst  the worst test
             6       40    21.74  bit 6 is 1: 502 of 512 (98.047%)
             7       40    22.63  bit 7 is 1: 0 of 512 (0.000%)
        pooled       39    17.98  agreement at 15 words: 2,555 of 3,976 (64.261%)
      Bit positions that are always 0: 7. If that's by design, try --bits 0-6.
      Skipped for lack of data: 72 tests, starting with agreement at 512 words.

      """
  })
}

const six_bits_1061: List<u8> = from_hex("""
  46627761655b4a4155615e59546958716a5e707c7c4043775d675b7249555244434e4d546c5243434551454845486e59
  48714d5f5a5a4e44444b647d4c504c5a65686b7661426c6064466f697c64437443774c6c7c465b4b6455774059644640
  6c7e4c7e573f6c6154645b5d3f554e4a7e4d696d4c73724b76436f5a66617655705d7a50446c69537969557b78605d50
  6a7b5e58626653535f696c545e6958614d554d5971535266667763594d4d635a717b444173775c657b42526073405f77
  755d5d574f7a7768614c755f735460767d7a4274576941717e4d44605b54596c4c7a5a7c426f6b747a5a57724f6d4760
  63707347414975756d614d5c66735c727b5b555048587c5c526d747b65507c6d5d62706076577d40636d5f66697d7e76
  4a6e536671474a69516c41415a4965604c525d57796c535a73554b66593f5b4a784e4f61755d517c3f477d7b527e5f3f
  554054697b3f657b6f767549576e4342456a4c7d7e52445b75506b4c6e6b7c5a64776b76604665656d3f736a626c5a3f
  4f6a586866504b4573734673664d4045587c4770524a5b457a564c5744754c416f51676166577544684277463f454f75
  7379484171537c744d4a7c5b53417640414f4b5b4f507c42635f7957466e524a653f7a6046444147414a716767557e47
  686f787c55524e6e54757d7179626a6563476a415367765f7071705d796440696162765445645252633f6c4a7e70595d
  6747727b5a6041717a4b6d485d7261697d59585b584b57656e6d73535f453f6f4d6f7b4a5368436c63424c445a7e5b61
  63764c795060446b5957704a4346446f7a7e48724f4b60685d4b725779546f5e5c5644606d474346617d474c52684059
  66784d7c696f60714f6f7d7055785e52417b5844545c496f51794c714249796b695d7d4e6e526a5c4757795278536275
  745f534362656a55617e4d687a7d4e53475b7d644f60596e77615e5e4c7165755447655242786b51784064576e774574
  5b635751575d56594a4b3f63565a51586759414874476c6a643f4b41747d51625f576e44546f406d79494f6d5f697047
  654d3f794351425f4b5c57554d676043424c5861427b5e784d6c4c5645624f7b3f634e4f4f73515d5d527b7255427175
  4472466e6b735e6a7769734669526d5f76416e4d5748697759425c5175727a4545446262444c604f41775e45644e676c
  554f47624a7b52784f50657464635f4b647a5c71596e7a667d7c67435f6a5c587172416d545e69697e62645b65474254
  486c784771786d4d5c53756b6d5159634c7c6250744d40744f3f725375634e70797a646d656d727169403f7078665766
  5277705d4b6a695f695a76414346603f66677777717b6d456c7941485d4c746f735358757e73786b4b556e686e496756
  4e656b7554655a587457474d6d45744140674066724c414359563f625259744f52544d434c49557e7b77474169525e6d
  635544624c
  """)

test "the hint comes once, after the last table, and suggests chosen bits" with scenarios {
  with_tool(() => {
    result = run_command("-w 16 --bits 0-3,7-9,15 -k", six_bits_1061)

    expect result.exit_code == 1
    expect result.stdout == """
      Testing bits 0-3, 7-9, 15 of 16-bit words by 58 measures. A good generator fails at most 1 run in 1,000.
      The limit and the worst result are in standard deviations (sd).

                   length   passed   failed  skipped    tried    limit    worst
                    1 KiB      334      116       72      450     5.40    22.63
                  1,061 B      334      116       72      900     5.65    23.04

      FAILED: trouble first appears at 1 KiB (512 words).

      At 1 KiB, 116 tests fail.
      Bit positions involved: 7, 15
           bit   failed    worst  the worst test
             7       40    22.63  bit 7 is 1: 0 of 512 (0.000%)
            15       40    22.63  bit 15 is 1: 0 of 512 (0.000%)
        pooled       40    17.50  agreement at 7 words: 2,576 of 4,040 (63.762%)

      At 1,061 B, 116 tests fail.
      Bit positions involved: 7, 15
           bit   failed    worst  the worst test
             7       40    23.04  bit 7 is 1: 0 of 531 (0.000%)
            15       40    23.02  bit 15 is 1: 0 of 530 (0.000%)
        pooled       40    17.78  agreement at 7 words: 2,670 of 4,189 (63.738%)
      Bit positions that are always 0: 7, 15. If that's by design, try --bits 0-3,8-9.
      Skipped for lack of data: 72 tests, starting with agreement at 512 words.

      """
  })
}

fn hint_for(command: Str, input: [u8]) -> Text? {
  result = run_command(command, input)
  expect result.exit_code == 1

  copy try result.stdout.lines().first_where(line => line.contains("always 0"))
}

test "there's no hint if every chosen bit is 0, or a stuck bit is 1, or with --tallies"
    with scenarios {
  with_tool(() => {
    expect hint_for("", List.filled(2048, u8(0))) is none
    expect hint_for("-w 16 --bits {each("7", "7,15")}", six_bits_1061) is none
    expect hint_for("", samples.words(512, 1, (word, _) => word | 8)) is none
    expect hint_for("-w 8 --tallies", six_bits_600) is none
  })
}

test "the hint goes by the last length, where a single 1 takes a bit out of it" with scenarios {
  input = samples.words(1024, 1, (word, earlier) => if earlier.size == 600 { 8 } else { word & ~9 })

  with_tool(() => {
    expect hint_for("", input)
      == "Bit positions that are always 0: 0, 3. If that's by design, try --bits 1-2,4-31."
    expect hint_for("-k", input)
      == "Bit positions that are always 0: 0. If that's by design, try --bits 1-31."
    expect hint_for("-k --bits 1-31", input) is none
  })
}

test "the hint doesn't name a position whose balance was skipped" with scenarios {
  with_tool(() => {
    expect hint_for("-w 16", List.filled(511, u8(0)))
      == "Bit positions that are always 0: 0-7. If that's by design, try --bits 8-15."
  })
}

// The tests from here on are about several files.
const first_line: Str =
  "Testing 32-bit words by 106 measures. A good generator fails at most 1 run in 1,000.\n"

test "several files get a line each, and one verdict" with scenarios {
  with_tool(() => {
    write_file("a.bin", samples.good(2048))
    write_file("b.bin", samples.words(2048, 2, (word, _) => word & 0x7fff_fff0))
    write_file("c.bin", samples.good(100, 3))

    expect run_command("a.bin b.bin c.bin") == CommandResult {
      exit_code: 1,
      stdout: first_line + """

        a.bin: passed at 8 KiB (2,048 words). Skipped for lack of data: 198 tests.
        b.bin: failed at 2 KiB (512 words). Bit positions involved: 0-3, 31
        c.bin: too little at 400 B (100 words).

        FAILED: trouble in 1 of 3 files.

        """,
    }
  })
}

test "it's only a pass if every file passed, in whatever order they come" with scenarios {
  names = List.filled_by(3, _ => copy each("good.bin", "bad.bin", "short.bin"))
  (failed, short) =
    (names.count(name => name == "bad.bin"), names.count(name => name == "short.bin"))
  (exit_code, verdict) = if failed > 0 {
    (1, "FAILED: trouble in {failed} of 3 files.")
  } else if short > 0 {
    (3, "SKIPPED: no trouble, but too little in {short} of 3 files.")
  } else {
    (0, "PASSED: no trouble in 3 files.")
  }

  with_tool(() => {
    write_file("bad.bin", samples.words(256, 1, (word, _) => word | 8))
    write_file("short.bin", samples.good(255))
    result = run_command(names.join(" "))
    lines = result.stdout.lines()

    expect result.exit_code == exit_code and lines[5..] == ["", verdict]
    expect lines[2..5].map(line => copy line.cut(':').0) == names
  })
}

test "no bit of one file is compared with a bit of another" with scenarios {
  // Joined, these would repeat after 512 words, and the odd byte would shift the stuck bit.
  with_tool(() => {
    write_file("a.bin", samples.good(512))
    write_file("odd.bin", [0xff])
    write_file("stuck.bin", samples.words(512, 2, (word, _) => word | 8))

    expect run_command("", samples.good(512) + samples.good(512)).exit_code == 1
    expect run_command("a.bin a.bin odd.bin stuck.bin").stdout.lines()[2..6] == [
      "a.bin: passed at 2 KiB (512 words). Skipped for lack of data: 264 tests.",
      "a.bin: passed at 2 KiB (512 words). Skipped for lack of data: 264 tests.",
      "odd.bin: too little at 1 B (0 words).",
      "stuck.bin: failed at 2 KiB (512 words). Bit positions involved: 3",
    ]
  })
}

test "the odds are for the whole run, so the limit allows for every file's tests" with scenarios {
  // Bit 0 is 1 in 322 of 512 words, which is 5.83 sd. The limit is 5.77 alone, and 5.89 for two.
  var rng = random.new(1), low_bits = List.filled(322, u32(1)) + List.filled(190, u32(0))
  rng.shuffle(edit low_bits)
  input = samples.words(512, 1, (word, earlier) => (word & ~1) | low_bits[earlier.size])

  with_tool(() => {
    write_file("close.bin", input)

    expect run_command("close.bin").exit_code == 1
    expect run_command("close.bin good.bin").exit_code == 0
    expect run_command("close.bin good.bin --odds 500").exit_code == 1
  })
}

test "a file that can't be read ends the run in its turn, even after a failure" with scenarios {
  stderr = "bit-inspector: \"x\": no such file or folder\n"

  with_tool(() => {
    write_file("bad.bin", samples.words(256, 1, (word, _) => word | 8))
    line = "bad.bin: failed at 1 KiB (256 words). Bit positions involved: 3\n"

    expect run_command("x good.bin")
      == CommandResult { exit_code: 2, stdout: "{first_line}\n", stderr }
    expect run_command("bad.bin x good.bin")
      == CommandResult { exit_code: 2, stdout: "{first_line}\n{line}", stderr }
  })
}

test "several files can't go with --tallies or standard input" with scenarios {
  (command, message) = each(
    ("--tallies good.bin good.bin", "--tallies can't be used with several files"),
    ("good.bin -", "- can't be one of several files"),
    ("- good.bin", "- can't be one of several files"),
    ("- -", "- can't be one of several files"),
  )

  with_tool(() => {
    result = run_command(command, samples.good(1024))

    expect result.exit_code == 2 and result.stdout == "" and result.stderr.contains(message)
  })
}

// These are the owner's cases for several files.
test "each file has its own length, and is named as it was given" with scenarios {
  with_tool(() => {
    write_file("seed2.bin", seeds.fair_1024)
    write_file("runs/seed1.bin", seeds.fair_600)
    write_file("seed3.bin", seeds.fair_256)
    result = run_command("-w 8 --bits 0-5 seed2.bin runs/seed1.bin seed3.bin")

    expect result.exit_code == 3
    expect result.stdout == """
      Testing bits 0-5 of 8-bit words by 54 measures. A good generator fails at most 1 run in 1,000.

      seed2.bin: passed at 1 KiB (1,024 words). Skipped for lack of data: 49 tests.
      runs/seed1.bin: passed at 600 B (600 words). Skipped for lack of data: 56 tests.
      seed3.bin: too little at 256 B (256 words).

      SKIPPED: no trouble, but too little in 1 of 3 files.

      """
  })
}

test "a file that fails doesn't stop the later ones" with scenarios {
  with_tool(() => {
    write_file("a.bin", seeds.bit_2_stuck)
    write_file("b.bin", seeds.after_failure)
    write_file("c.bin", seeds.fair_100)
    write_file("d.bin", seeds.period_512)
    result = run_command("-w 8 --bits 0-5 a.bin b.bin c.bin d.bin")

    expect result.exit_code == 1
    expect result.stdout == """
      Testing bits 0-5 of 8-bit words by 54 measures. A good generator fails at most 1 run in 1,000.

      a.bin: failed at 512 B (512 words). Bit positions involved: 2
      b.bin: passed at 600 B (600 words). Skipped for lack of data: 56 tests.
      c.bin: too little at 100 B (100 words).
      d.bin: failed at 1 KiB (1,024 words). Bit positions involved: 0-5

      FAILED: trouble in 2 of 4 files.

      """
  })
}

test "a file of under 288 words, or an empty one, prevents a pass" with scenarios {
  with_tool(() => {
    write_file("a.bin", seeds.fair_255)
    write_file("b.bin", seeds.after_short)
    write_file("empty.bin", "")
    result = run_command("-w 8 --bits 0-5 a.bin b.bin empty.bin")

    expect result.exit_code == 3
    expect result.stdout == """
      Testing bits 0-5 of 8-bit words by 54 measures. A good generator fails at most 1 run in 1,000.

      a.bin: too little at 255 B (255 words).
      b.bin: passed at 600 B (600 words). Skipped for lack of data: 56 tests.
      empty.bin: too little at 0 B (0 words).

      SKIPPED: no trouble, but too little in 2 of 3 files.

      """
  })
}

test "--max-bytes and --lag ask their amount of each file" with scenarios {
  with_tool(() => {
    write_file("a.bin", seeds.over_limit)
    write_file("b.bin", seeds.at_limit)
    write_file("c.bin", seeds.under_limit)
    result = run_command("-w 8 --bits 0-5 -n 512 --lag 200 a.bin b.bin c.bin")

    expect result.exit_code == 3
    expect result.stdout == """
      Testing bits 0-5 of 8-bit words by 55 measures. A good generator fails at most 1 run in 1,000.

      a.bin: passed at 512 B (512 words). Skipped for lack of data: 56 tests.
      b.bin: passed at 512 B (512 words). Skipped for lack of data: 56 tests.
      c.bin: too little at 500 B (500 words).

      SKIPPED: no trouble, but too little in 1 of 3 files.

      """
  })
}

test "a file that's named twice is tested and counted twice" with scenarios {
  with_tool(() => {
    write_file("a.bin", seeds.named_twice)
    write_file("copy.bin", seeds.named_twice)
    result = run_command("-w 8 --bits 0-5 a.bin copy.bin a.bin")

    expect result.exit_code == 0
    expect result.stdout == """
      Testing bits 0-5 of 8-bit words by 54 measures. A good generator fails at most 1 run in 1,000.

      a.bin: passed at 512 B (512 words). Skipped for lack of data: 56 tests.
      copy.bin: passed at 512 B (512 words). Skipped for lack of data: 56 tests.
      a.bin: passed at 512 B (512 words). Skipped for lack of data: 56 tests.

      PASSED: no trouble in bits 0-5 of 3 files.

      """
  })
}

test "with --keep-going, the positions are those of the first trouble and the last length"
    with scenarios {
  with_tool(() => {
    write_file("a.bin", seeds.bit_1_then_4)
    write_file("b.bin", seeds.short_of_lag)
    write_file("c.bin", seeds.enough_for_lag)
    result = run_command("-w 8 --bits 0-5 -k --lag 400 a.bin b.bin c.bin")

    expect result.exit_code == 1
    expect result.stdout == """
      Testing bits 0-5 of 8-bit words by 55 measures. A good generator fails at most 1 run in 1,000.

      a.bin: failed at 512 B (512 words). Bit positions involved: 1, 4
      b.bin: too little at 655 B (655 words).
      c.bin: passed at 656 B (656 words). Skipped for lack of data: 56 tests.

      FAILED: trouble in 1 of 3 files.

      """
  })
}

test "a missing file ends the run after the lines of those before it" with scenarios {
  with_tool(() => {
    write_file("a.bin", seeds.before_missing)
    write_file("c.bin", seeds.after_missing)
    result = run_command("-w 8 --bits 0-5 a.bin gone.bin c.bin")

    expect result.exit_code == 2 and result.stderr.contains("gone.bin")
    expect result.stdout == """
      Testing bits 0-5 of 8-bit words by 54 measures. A good generator fails at most 1 run in 1,000.

      a.bin: passed at 600 B (600 words). Skipped for lack of data: 56 tests.

      """
  })
}

test "--tallies with several files prints nothing" with scenarios {
  with_tool(() => {
    write_file("a.bin", seeds.unlisted_a)
    write_file("b.bin", seeds.unlisted_b)
    result = run_command("-w 8 --bits 0-5 --tallies a.bin b.bin")

    expect result.exit_code == 2 and result.stdout == ""
  })
}

// These are the owner's cases for the least input that can pass.
test "files of 256 words are too little to test" with scenarios {
  with_tool(() => {
    write_file("s1.bin", seeds.uncompared_1)
    write_file("s2.bin", seeds.uncompared_2)
    write_file("s3.bin", seeds.uncompared_3)
    result = run_command("-w 8 --bits 0-5 s1.bin s2.bin s3.bin")

    expect result.exit_code == 3
    expect result.stdout == """
      Testing bits 0-5 of 8-bit words by 54 measures. A good generator fails at most 1 run in 1,000.

      s1.bin: too little at 256 B (256 words).
      s2.bin: too little at 256 B (256 words).
      s3.bin: too little at 256 B (256 words).

      SKIPPED: no trouble, but too little in 3 of 3 files.

      """
  })
}

test "an unfinished 288th word is too little, though it's enough for the lag" with scenarios {
  with_tool(() => {
    result = run_command("-w 16 --bits 0-5 --lag 2", seeds.fair_575)

    expect result.exit_code == 3
    expect result.stdout == """
      Testing bits 0-5 of 16-bit words by 54 measures. A good generator fails at most 1 run in 1,000.
      The limit and the worst result are in standard deviations (sd).

                   length   passed   failed  skipped    tried    limit    worst
                    575 B      301        0       77      301     5.40     2.80

      SKIPPED: 575 B is too little to test. It takes at least 288 words.

      """
  })
}

test "288 whole words can pass" with scenarios {
  with_tool(() => {
    result = run_command("--bits 0-5", seeds.fair_1152)

    expect result.exit_code == 0
    expect result.stdout == """
      Testing bits 0-5 of 32-bit words by 54 measures. A good generator fails at most 1 run in 1,000.
      The limit and the worst result are in standard deviations (sd).

                   length   passed   failed  skipped    tried    limit    worst
                  1,152 B      301        0       77      301     5.40     3.23

      PASSED: no trouble in bits 0-5 of 1,152 B (288 words).
      Skipped for lack of data: 77 tests, starting with agreement at 64 words.

      """
  })
}

test "a shorter file can still fail, and only a passed one counts its skipped tests"
    with scenarios {
  with_tool(() => {
    write_file("a.bin", seeds.fair_288)
    write_file("b.bin", seeds.fair_287)
    write_file("c.bin", seeds.alternating_257)
    result = run_command("-w 8 --bits 0-5 a.bin b.bin c.bin")

    expect result.exit_code == 1
    expect result.stdout == """
      Testing bits 0-5 of 8-bit words by 54 measures. A good generator fails at most 1 run in 1,000.

      a.bin: passed at 288 B (288 words). Skipped for lack of data: 77 tests.
      b.bin: too little at 287 B (287 words).
      c.bin: failed at 257 B (257 words). Bit positions involved: 0

      FAILED: trouble in 1 of 3 files.

      """
  })
}

test "a passed file's line has no count if nothing was skipped at its last length" with scenarios {
  with_tool(() => {
    write_file("a.bin", samples.good(16_448))
    write_file("b.bin", samples.good(16_448)[..65_791])

    expect run_command("-w 8 --bits 5 a.bin b.bin").stdout.lines()[2..4] == [
      "a.bin: passed at 65,792 B (65,792 words).",
      "b.bin: passed at 65,791 B (65,791 words). Skipped for lack of data: 2 tests.",
    ]
  })
}

// The tests from here on are about a file that changes while it's read.
table Meddling  | complaint: Str? {
  overwrite     | "changed"
  set_time_back | "changed"
  grow          | "changed"
  shrink        | "shrank"
  rename        | none
  remove        | none
  rename_over   | none
}

// Each of these changes only the size, only the time, or neither.
fn meddle(meddling: Meddling) {
  file = io.open_to_write("a.bin")
  before = file.stat()
  match meddling {
    :overwrite => file.write_at(0, samples.good(before.size / 4, 2))
    :set_time_back => file_details.set_metadata(file, modified: system.FileTime.from_seconds(1))
    :grow | :shrink => {
      file.resize(before.size + if meddling is :grow { 1 } else { -1 })
      file_details.set_metadata(file, modified: before.modified)
    }
    :rename => io.rename("a.bin", "b.bin")
    :remove => io.remove("a.bin")
    :rename_over => io.save("a.bin", "something else")
  }
}

// Runs the command once for each of its file operations after a.bin is open, and meddles just
// before that one.
fn results_when_meddled(command: Str, contents: [u8], meddling: Meddling) -> List<CommandResult> {
  var results = List<CommandResult>(), operation = 3  // The first two open it and ask its size.
  loop {
    write_file("a.bin", contents)
    scenarios.wait(3s)  // A write within a tick of the disk's clock would leave the time as it is.
    (result, meddled) = sim.pause_at_file_operation(
      operation,
      1m,
      () => run_command(command),
      _ => main_host().run_function(() => meddle(meddling) catch e { panic("{e}") }),
    )

    if meddled is none { break }
    results.push(result)
    operation += 1
  }

  expect results.size > 0
  results
}

test "a file that changes at any point gets no verdict, and one that's only moved keeps its own"
    with scenarios {
  meddling = each(Meddling.all)
  command = each("a.bin", "a.bin -n 2K", "a.bin -n 100", "a.bin --tallies")

  with_tool(() => {
    write_file("a.bin", samples.good(1024))
    undisturbed = run_command(command)

    for result in results_when_meddled(command, samples.good(1024), meddling) {
      if meddling.complaint is some(verb) {
        expect result.exit_code == 2
        expect result.stderr == "bit-inspector: \"a.bin\": it {verb} while it was being read\n"
        expect ["PASSED", "FAILED", "SKIPPED"].all(verdict => not result.stdout.contains(verdict))
      } else {
        expect result == undisturbed
      }
    }
  })
}

test "a failure is still a failure when its file changes" with scenarios {
  stuck = samples.words(1024, 1, (word, _) => word | 8)
  command = each("a.bin", "-k a.bin", "a.bin good.bin")

  with_tool(() => {
    write_file("a.bin", stuck)
    undisturbed = run_command(command)
    results = results_when_meddled(command, stuck, each(:set_time_back, :grow))

    // The first change comes before the Reader has fixed its size, so a byte that's added is
    // tested.
    expect results.all(result => result.exit_code == 1 and result.stderr == "")
    expect results[1..].all(result => result == undisturbed)
  })
}

test "a file that changes ends the run as an unreadable one does, even if it was empty"
    with scenarios {
  stderr = "bit-inspector: \"a.bin\": it changed while it was being read\n"

  with_tool(() => {
    results = results_when_meddled("a.bin good.bin", samples.good(each(0, 1024)), :grow)

    expect results[0] == CommandResult { exit_code: 2, stdout: "{first_line}\n", stderr }
  })
}

// The tests from here on are about a failure that only pooled tests show. The owner's sample is
// 131,372 B. These are its first 512, which fail, and then good bytes in place of the rest.
fn warm_sample() -> List<u8> { seeds.poor_warm_up + samples.good(32_715) }

test "without -k, the last length is at most 256 times the first that failed" with scenarios {
  (options, last, rows) = each(
    ("warm.bin", "128 KiB", 9),
    ("-", "128 KiB", 9),
    ("-n 1G warm.bin", "128 KiB", 9),
    ("-n 131071 warm.bin", "131,071 B", 9),
    ("-k warm.bin", "131,372 B", 10),
  )

  with_tool(() => {
    write_file("warm.bin", warm_sample())
    result = run_command("-w 8 --bits 0-4 {options}", warm_sample())

    expect result.exit_code == 1 and lengths(result.stdout).size == rows
    expect result.stdout.ends_with("""

      FAILED: trouble first appears at 512 B (512 words).

      At 512 B, 1 test fails.
      No bit position fails by itself.
           bit   failed    worst  the worst test
        pooled        1     6.17  balance: 1,436 of 2,560 (56.094%)

      At {last}, no test fails.

      """)
  })
}

test "bits that don't fail are read to the end" with scenarios {
  with_tool(() => {
    write_file("warm.bin", warm_sample())
    result = run_command("-w 8 --bits 5 warm.bin warm.bin")

    expect result.exit_code == 0
    expect result.stdout == """
      Testing bit 5 of 8-bit words by 44 measures. A good generator fails at most 1 run in 1,000.

      warm.bin: passed at 131,372 B (131,372 words).
      warm.bin: passed at 131,372 B (131,372 words).

      PASSED: no trouble in bit 5 of 2 files.

      """
  })
}

// The tests from here on are about how a file's name is shown.
test "a file's name can't forge a verdict" with scenarios {
  with_tool(() => {
    forger = "x\nPASSED: no trouble in 2 files.\n\u{1b}[8m"
    other = "é \\n\t\u{7f}.bin"
    write_file(forger, seeds.alternating_300)
    write_file(other, seeds.oddly_named)
    result = run_command("-w 8 --bits 0-5 '{forger}' '{other}'")

    expect result.exit_code == 1
    expect result.stdout == """
      Testing bits 0-5 of 8-bit words by 54 measures. A good generator fails at most 1 run in 1,000.

      x\\x0aPASSED: no trouble in 2 files.\\x0a\\x1b[8m: failed at 300 B (300 words). Bit positions involved: 0
      é \\n\\x09\\x7f.bin: passed at 600 B (600 words). Skipped for lack of data: 56 tests.

      FAILED: trouble in 1 of 2 files.

      """
  })
}
