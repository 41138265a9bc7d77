// The short names that packets go by, in a trace and in a scenario's faults.
import ./messages { Message }
import ./writes { Write }

// Each number is a write's sequence number.
pub type PacketName =
  | record
  | write(Size)
  | check_record
  | check_write(Size)
  | answer_record
  | answer_write(Size)
  | verdict

pub fn PacketName.of(message: Message) -> PacketName {
  match message {
    :stage(_) => :record
    :write(write) => :write(write.sequence)
    :check_record => :check_record
    :check_write(write) => :check_write(write.sequence)
    :answer(:record(_)) => :answer_record
    :answer(:write(write, _)) => :answer_write(write.sequence)
    :verdict(_) => :verdict
  }
}

pub fn PacketName.word(self) -> Text {
  match self {
    :record => "record"
    :write(sequence) => "w{sequence}"
    :check_record => "check-record"
    :check_write(sequence) => "check-w{sequence}"
    :answer_record => "answer-record"
    :answer_write(sequence) => "answer-w{sequence}"
    :verdict => "verdict"
  }
}

// The names of all the packets that a transaction with these writes can have.
pub fn names_for(sent: [Write]) -> List<PacketName> {
  var names: List<PacketName> = [:record, :check_record, :answer_record, :verdict]
  for write in sent {
    names.extend([
      :write(write.sequence),
      :check_write(write.sequence),
      :answer_write(write.sequence),
    ])
  }

  names
}

pub fn write_name(write: Write) -> Text { PacketName.write(write.sequence).word() }
