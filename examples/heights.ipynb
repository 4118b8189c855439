{
 "cells": [
  {"cell_type": "markdown", "id": "title", "metadata": {}, "source": ["# Heights"]},
  {"cell_type": "code", "execution_count": null, "id": "imports", "metadata": {}, "outputs": [], "source": ["import csv"]},
  {"cell_type": "code", "execution_count": null, "id": "load", "metadata": {}, "outputs": [], "source": ["rows = list(csv.reader(open(\"raw.csv\")))[1:]"]},
  {"cell_type": "code", "execution_count": null, "id": "stage", "metadata": {}, "outputs": [], "source": ["with open(\"staged.csv\", \"w\") as out:\n", "    csv.writer(out).writerows(rows)"]},
  {"cell_type": "code", "execution_count": null, "id": "reload", "metadata": {}, "outputs": [], "source": ["rows = list(csv.reader(open(\"staged.csv\")))"]},
  {"cell_type": "code", "execution_count": null, "id": "convert", "metadata": {}, "outputs": [], "source": ["cm = {}\n", "for name, inches in rows:\n", "    if inches.isdigit():\n", "        cm[name] = round(int(inches) * 2.54)"]},
  {"cell_type": "code", "execution_count": null, "id": "limit", "metadata": {}, "outputs": [], "source": ["limit = 250"]},
  {"cell_type": "code", "execution_count": null, "id": "save", "metadata": {}, "outputs": [], "source": ["with open(\"clean.csv\", \"w\") as out:\n", "    csv.writer(out).writerows(cm.items())"]},
  {"cell_type": "code", "execution_count": null, "id": "filter", "metadata": {}, "outputs": [], "source": ["cm = {name: h for name, h in cm.items() if h < limit}"]}
 ],
 "metadata": {},
 "nbformat": 4,
 "nbformat_minor": 5
}
