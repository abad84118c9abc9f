// The range coder's round trip, proved for every message. Only the prover and the tests run this.
part of coder

type Value = symbol(Symbol) | code(Code)

// A value, and which of the adaptive models it's coded with.
pub data Item { context: u8, value: Value }

type Models = [Model; 256]

// Writes a message and reads it back, starting both times from the same models.
pub fn reads_back(message: [Item], first_models: Models) -> Bool fails BadStream {
  claim succeeds and result

  var writer = Writer.new(), models = first_models
  spec end = ending(everything(), first_models, message, 0)
  for at, item in message {
    invariant ending(writer.interval(), models, message, at) == end

    put_value(edit writer, edit models[Int(item.context)], item.value)
  }

  stream = writer.finish()
  proof leads_to_ending(everything(), first_models, message, 0, stream)
  var reader = Reader.new(stream)
  models = first_models
  for at, item in message {
    invariant reader.bytes == stream and ending(reader.interval(), models, message, at) == end

    proof leads_to_ending(reader.interval(), models, message, at, stream)
    if not is_next(edit reader, edit models[Int(item.context)], item.value) { return false }
  }

  reader.finish()
  true
}

fn put_value(edit writer: Writer, edit model: Model, value: Value) {
  claim writer.interval() == (old writer).interval().after(value.step(old model))
  claim model == (old model).after(value.group())

  match value {
    :symbol(symbol) => writer.put_symbol(edit model, symbol)
    :code(code) => writer.put_code(edit model, code)
  }
}

fn is_next(edit reader: Reader, edit model: Model, value: Value) -> Bool fails BadStream {
  proved require reader.interval().after(value.step(model)).holds(reader.bytes)
  claim succeeds and result
  claim reader.bytes == old reader.bytes
  claim reader.interval() == (old reader).interval().after(value.step(old model))
  claim model == (old model).after(value.group())

  proof follows(reader, model, value.group(), value.step(model).place, value is :code(_))
  match value {
    :symbol(symbol) => reader.next_symbol(edit model) == symbol
    :code(code) => reader.next_code(edit model) == code
  }
}

spec fn Value.group(self) -> Symbol {
  match self {
    :symbol(symbol) => symbol
    :code(code) => groups[code]
  }
}

spec fn Value.step(self, model: Model) -> Step {
  claim result.is_valid()

  match self {
    :symbol(symbol) => model.step(symbol, 0, 0)
    :code(code) => model.step(@group(), u8(code - first_codes[@group()]), plain_bits[@group()])
  }
}

// The interval that's left once the items from `at` on have been coded.
spec fn ending(interval: Interval, models: [Model], message: [Item], at: Int) -> Interval {
  decreases message.size - at

  item = message.get(at) else return interval
  model = models.get(item.context) else return interval
  learned = models.with_item_at(item.context, model.after(item.value.group()))
  ending(interval.after(item.value.step(model)), learned, message, at + 1)
}

// A stream that's in the last interval is in each one on the way there.
proof fn leads_to_ending(
  interval: Interval,
  models: [Model],
  message: [Item],
  at: Int,
  stream: [u8],
) {
  require min_range <= interval.range < 1 << 64, interval.size >= 0, models.size == 256, at >= 0
  require ending(interval, models, message, at).holds(stream)
  decreases message.size - at
  claim interval.holds(stream)
  claim if message.get(at) is some(item) {
    interval.after(item.value.step(models[item.context])).holds(stream)
  }

  if message.get(at) is some(item) {
    model = models[item.context]
    learned = models.with_item_at(item.context, model.after(item.value.group()))
    nests(interval, item.value.step(model), stream)
    leads_to_ending(interval.after(item.value.step(model)), learned, message, at + 1, stream)
  }
}
