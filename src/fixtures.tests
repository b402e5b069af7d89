import ./assembler
import ./image { Image }
import ./models { Model }

// A semicolon stands for a new line.
pub fn image_of(source: Str) -> Image { Image.parse(assembler.assemble(source.replace(";", "\n"))) }

pub fn three_models() -> List<Model> { models.parse("basic:\nmiddle: mul\ntop: mul div wifi") }
