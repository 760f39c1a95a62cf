// `tally decode`, which turns one message back into its sheet.
import cli
import ./agreement { Agreement }
import ./console { Stop, print }
import ./message { Refusal }

pub data Options {
  yesterday: cli.File?,  // yesterday's sheet, in case the message has changes from it
}

pub Options is cli.Cli { yesterday as "--yesterday SHEET" }

pub fn run(agreed: Agreement, given: Text?, options: Options) {
  // All that it prints is a sheet that was decoded, so a refusal prints no counts.
  claim if succeeds { print.calls.size == 1 }
  claim before print(printed) {
    any message.decode(_, used, _) returned today {
      used == agreed and printed == today.text(agreed)
    }
  }

  yesterday = console.read_yesterday(options.yesterday, agreed)
  text = console.message_in(given else console.read_received(none))
  today = message.decode(text, agreed, yesterday) catch Refusal(refusal) {
    fail Stop.refused(refusal.reason(agreed))
  }

  console.warn_if_weak(agreed)
  print(today.text(agreed))
}
