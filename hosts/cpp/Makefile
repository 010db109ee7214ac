# Builds the C++ programs against the library in dist/c. Run it from the project's top.
OUT = dist
LIB = $(OUT)/c
CXXFLAGS = -std=c++17 -O2 -Wall -Wextra -Werror -iquote hosts/cpp -iquote $(LIB) -pthread
LINKED = $(OUT)/armpath_rt.o $(LIB)/libarmpath.a
HEADERS = $(wildcard hosts/cpp/*.hpp hosts/cpp/tests/*.hpp)
TESTS = hosts/cpp/tests/main.cpp $(wildcard hosts/cpp/tests/*_tests.cpp)

# The sanitizer reports anything that armpath.hpp leaks or frees twice.
SANITIZE = -fsanitize=address

all: $(OUT)/demo $(OUT)/tests

$(OUT)/armpath_rt.o: $(LIB)/armpath_rt.c $(LIB)/libarmpath.a
	$(CC) -O2 -c $< -o $@

$(OUT)/%.o: hosts/cpp/tests/%.cpp $(HEADERS) $(LIB)/libarmpath.a
	$(CXX) $(CXXFLAGS) $(SANITIZE) -c $< -o $@

$(OUT)/tests: $(TESTS:hosts/cpp/tests/%.cpp=$(OUT)/%.o) $(LINKED)
	$(CXX) $(CXXFLAGS) $(SANITIZE) $^ -o $@

# These are timed, so they have no sanitizer.
$(OUT)/recordings $(OUT)/mazes: $(OUT)/%: hosts/cpp/tests/%.cpp $(HEADERS) $(LINKED)
	$(CXX) $(CXXFLAGS) $< $(LINKED) -o $@

$(OUT)/%: hosts/cpp/%.cpp $(HEADERS) $(LINKED)
	$(CXX) $(CXXFLAGS) $< $(LINKED) -o $@
