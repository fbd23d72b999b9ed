"""What frames.py and ladders.py hold a lesson's pictures to: the model's runs, and the program's transcript."""
import re

import model
import program
from player import Film, seeded_losses


class Lesson:
    """`shown` is the message as it's drawn, if that differs. Each list has an item for each strategy that's shown."""

    def __init__(self, message, options, shown=None):
        self.message, self.options = message, options
        self.settings = model.Settings(shown or message, options.split())

        # The model can't tell what a seed loses, so that's read from an animation that has the pieces' own numbers.
        if self.settings.is_seeded:
            self.settings.lost = seeded_losses(Film(program.output(message, model.without_bits(options))))
        self.runs = [model.Run(self.settings, strategy) for strategy in self.settings.strategies]

        self.heading, self.table, *self.sections = self.output("--text").split("\n\n")
        self.captions = [re.findall(r"Piece \d+ goes again at .*\n.*\n.*", section) for section in self.sections]

    def run(self, more_options=""):
        return program.run(self.message, f"{self.options} {more_options}")

    def output(self, more_options=""):
        return self.run(more_options)[0]
