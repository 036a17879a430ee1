# rehearse
Steps a written switching plan through a model substation, on the whole terminal.
