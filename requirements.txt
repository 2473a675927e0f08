# files: legacy/labeval.py
