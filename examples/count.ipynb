{
 "cells": [
  {"cell_type": "code", "execution_count": null, "id": "record", "metadata": {}, "outputs": [], "source": ["%run record.py"]},
  {"cell_type": "code", "execution_count": null, "id": "load", "metadata": {}, "outputs": [], "source": ["rows = open('raw.csv').readlines()[1:]"]},
  {"cell_type": "code", "execution_count": null, "id": "count", "metadata": {}, "outputs": [], "source": ["count = len(rows)"]}
 ],
 "metadata": {},
 "nbformat": 4,
 "nbformat_minor": 5
}
