// What `unpack` prints and refuses.
import server/scenarios { CommandResult, read_file_bytes, run_command, write_file }
import /src/files { small_file, small_file_with, small_source }
import /src/main { refusal, with_packed, with_tool }

test "unpack prints the end directly under the last row" with scenarios {
  with_packed("trainer", () => {
    expect run_command("unpack packed") == CommandResult {
      stdout: """
        aircraft Trainer

        envelope normal origin 918.016 1044.992
          vertex 680.064 889.088
          vertex 680.064 1200.896
          vertex 1156.992 1200.896
          vertex 1156.992 1041
          vertex 884.992 889.088

        table seats tolerance 0.5 origin 1853.44
          position end 1854
        end

        """,
    }
  })
}

test "unpack prints the tanks after the tables" with scenarios {
  with_packed("tanked", () => {
    expect run_command("unpack packed") == CommandResult {
      stdout: """
        aircraft NB-180

        envelope flight origin 57606.144 18972.672
          vertex 37240.832 18430.464
          vertex 37240.832 19180.032
          vertex 57900.032 19519.488
          vertex 77987.84 19310.08
          vertex 77987.84 18950
          vertex 52998.144 18430.464

        table hold tolerance 5 origin 17514.496
          position fwd 10649.6
          position aft 24379.392

        tank wings tolerance 0.5 origin 18595.84
          level 4000 18899.968
          level 8000 18300.416
          level 12480.5 18720

        tank aux tolerance 1 origin 19988.48
          level 6500 20130.304
        end

        """,
    }
  })
}

test "unpacking and repacking gives back the same bytes" with scenarios {
  with_tool(() => {
    expect run_command("pack tables envelopes -o first").exit_code == 0
    write_file("unpacked", run_command("unpack first").stdout)
    expect run_command("pack unpacked -o second").exit_code == 0
    expect read_file_bytes("first") == read_file_bytes("second")
  })
}

test "a damaged file is refused, and none of it is printed" with scenarios {
  with_tool(() => {
    for (bytes, reason) in [
      (copy small_source.bytes, "it isn't a packed envelope file"),
      (small_file_with(4, 2), "its version isn't 1"),
      (small_file() + [0], "its length isn't the one that its header gives"),
      (small_file_with(8, 1), "its counts don't agree with its length"),
      (small_file_with(36, 0x8004), "no source packs to these bytes"),
    ] {
      write_file("bad", bytes)
      expect run_command("unpack bad") == refusal("bad: refused: {reason}")
    }
  })
}
