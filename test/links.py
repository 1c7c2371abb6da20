"""The links' codes and their answers, read from the file in which the page tests have them."""
import pathlib
import re

SOURCE = pathlib.Path("site/src/rules/links.tests").read_text()
DOGS = ["Dash", "Domino", "Fifi", "Biscuit"]


def strings_in(constant):
    value = re.search(rf'^pub const {constant}\b.*? = (".*"|\[[^]]*\])', SOURCE, re.MULTILINE)[1]
    return re.findall(r'"(.*?)"', value)


def answer_buttons(habits):
    return [f"{dog}: {habit}" for dog, habit in zip(DOGS, habits, strict=True)]


[GREEN], [MOON], [WITH_CALL] = map(strings_in, ["green", "moon", "with_call"])
ONE_FOR_EACH_PARK = strings_in("second")

RIGHT_FOR_GREEN = answer_buttons(strings_in("green_habits"))
WRONG_FOR_GREEN = answer_buttons(reversed(strings_in("green_habits")))
