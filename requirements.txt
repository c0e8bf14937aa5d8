# files: study/answer_check.py
